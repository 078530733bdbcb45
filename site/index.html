<!doctype html>
<html lang="en">
<head>
  <meta charset="utf-8">
  <meta name="viewport" content="width=device-width, initial-scale=1">
  <title>Curved Passes Across a Paddock</title>
  <meta name="description" content="Bend one guidance line across a paddock, and see every pass of the seeder, with its overlaps, missed wedges and impossible turns.">
  %SCRIPTS%
  %STYLES%
</head>
<body></body>
</html>
