// A photo of the snuggest nap so far in each of the neighbors' dishes.
import json { Json }
import ./body { outline_size }
import ./dishes { Dish }
import ./figure { Figure }
import ./support { Percent }

pub data Photo { support: Percent, figure: Figure } where figure.outline.size == outline_size
pub Photo is Json

// Whether a nap beats a score, in the album or in an order. A tie doesn't, and any nap beats none.
pub fn beats(support: Percent, score: Percent?) -> Bool {
  best = score else return true
  support > best
}

pub type Album { pub readonly photos: Map<Dish, Photo> = Map() }
  // Nothing ever takes a photo out of the album, or swaps it for one that isn't snugger.
  claim every method {
    every dish, earlier in old @photos {
      @photos.get(dish) is some(now) and (identical(now, earlier) or now.support > earlier.support)
    }
  }

pub Album is Json

pub fn Album.new() -> Album { Album {} }

pub fn Album.wants(self, dish: Dish, support: Percent) -> Bool { beats(support, @record(dish)) }

pub fn Album.offer(edit self, dish: Dish, photo: Photo) {
  // The dish keeps the snugger photo, and the old one wins a tie. The other dishes keep theirs.
  spec earlier = (old @photos).get(dish)
  claim identical(
    @photos.get(dish),
    if earlier is some(kept) and kept.support >= photo.support { earlier } else { photo },
  )
  claim every other: Dish {
    other == dish or identical(@photos.get(other), (old @photos).get(other))
  }

  if @wants(dish, photo.support) { @photos[dish] = photo }
}

pub fn Album.record(self, dish: Dish) -> Percent? {
  claim if @photos.get(dish) is some(photo) { result == photo.support } else { result is none }

  @photos.get(dish)?.support
}
