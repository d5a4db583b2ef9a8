<!doctype html>
<html lang="en">
<head>
  <meta charset="utf-8">
  <meta name="viewport" content="width=device-width, initial-scale=1">
  <title>Freight Wagon for a Route</title>
  <meta name="description" content="Run a freight wagon through a line's curves and tunnels, and get an offer sheet.">
  %SCRIPTS%
  %STYLES%
</head>
<body></body>
</html>
