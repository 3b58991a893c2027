<!doctype html>
<html lang="en">
<head>
  <meta charset="utf-8">
  <meta name="viewport" content="width=device-width, initial-scale=1">
  <meta name="description" content="A word game. Hang falling prefixes and suffixes on a power line, and shed them before it snaps.">
  <meta name="theme-color" content="#151c3a">
  <link rel="icon" href="/icon.svg">
  <title>Ice on the Lines</title>
  %SCRIPTS%
  %STYLES%
</head>
<body></body>
</html>
