<!doctype html>
<html lang="en">
<head>
  <meta charset="utf-8">
  <meta name="viewport" content="width=device-width, initial-scale=1">
  <title>How Fast Through the Bend</title>
  <meta name="description" content="Turns a racing game's straights and corners into speeds and braking points.">
  %SCRIPTS%
  %STYLES%
</head>
<body></body>
</html>
