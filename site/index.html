<!doctype html>
<html lang="en">
<head>
  <meta charset="utf-8">
  <meta name="viewport" content="width=device-width, initial-scale=1">
  <title>The Cat Fits</title>
  <meta name="description" content="Pour a boneless cat into bowls, boxes and vases.">
  %SCRIPTS%
  %STYLES%
</head>
<body></body>
</html>
