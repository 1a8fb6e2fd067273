<!doctype html>
<html lang="en">
<head>
  <meta charset="utf-8">
  <meta name="viewport" content="width=device-width, initial-scale=1">
  <title>The Grasshopper’s Fiddle</title>
  <meta name="description" content="Draw the tiny pegs on a grasshopper’s leg, then scrape it against the wing to play the song hidden in their spacing.">
  %SCRIPTS%
  %STYLES%
</head>
<body></body>
</html>
