@import "stet/look";

@palette { color: #c2571a; gray: warm }

#room { display: block; width: 100%; aspect-ratio: 1000 / 620 }
