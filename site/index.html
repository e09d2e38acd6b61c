<!doctype html>
<html lang="en">
<head>
  <meta charset="utf-8">
  <meta name="viewport" content="width=device-width, initial-scale=1">
  <title>Everyone Took Their Favorite</title>
  <meta name="description" content="A logic puzzle. Three children took turns picking toys. Work out how each of them ranks every toy.">
  <link rel="icon" href="icon.svg">
  %SCRIPTS%
  %STYLES%
</head>
<body></body>
</html>
