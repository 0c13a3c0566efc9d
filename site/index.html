<!doctype html>
<html lang="en">
<head>
  <meta charset="utf-8">
  <meta name="viewport" content="width=device-width, initial-scale=1">
  <title>Ducks on the Gyre</title>
  <meta name="description" content="Paint ocean currents, anchor chimes, and spill rubber ducks in rhythm.">
  <link rel="icon" href="/duck.svg">
  %SCRIPTS%
  %STYLES%
</head>
<body></body>
</html>
