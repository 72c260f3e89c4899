<!doctype html>
<html lang="en">
<head>
  <meta charset="utf-8">
  <meta name="viewport" content="width=device-width, initial-scale=1">
  <title>Ropes Find Their Curve</title>
  <meta name="description" content="Sketch sagging lines across a gorge, and they hang as twisted grass ropes for a villager to cross.">
  <link rel="icon" href="/icon.svg">
  %SCRIPTS%
  %STYLES%
</head>
<body></body>
</html>
