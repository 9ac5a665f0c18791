<!doctype html>
<html lang="en">
<head>
  <meta charset="utf-8">
  <meta name="viewport" content="width=device-width, initial-scale=1">
  <meta name="description" content="Map a foggy neighborhood of identical corners with a pencil and two milk bottles.">
  <title>Milk Bottles in the Fog</title>
  <link rel="icon" href="bottle.svg">
  %SCRIPTS%
  %STYLES%
</head>
<body></body>
</html>
