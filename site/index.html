<!doctype html>
<html lang="en">
<head>
  <meta charset="utf-8">
  <meta name="viewport" content="width=device-width, initial-scale=1">
  <meta name="description" content="Deduce the hardness of every block in a carved mountainside, from a few dates on which blocks fell away.">
  <meta name="theme-color" content="#171b28">
  <link rel="icon" href="/icon.svg">
  <title>The Weathered Stone Face</title>
  %SCRIPTS%
  %STYLES%
</head>
<body></body>
</html>
