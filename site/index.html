<!doctype html>
<html lang="en">
<head>
  <meta charset="utf-8">
  <meta name="viewport" content="width=device-width, initial-scale=1">
  <title>Palettes That Stay Readable</title>
  <meta name="description" content="A palette library, filtered by whether your text, backgrounds and buttons can be read in it.">
  %SCRIPTS%
  %STYLES%
</head>
<body></body>
</html>
