<!doctype html>
<html lang="en">
<head>
  <meta charset="utf-8">
  <meta name="viewport" content="width=device-width, initial-scale=1">
  <meta name="description" content="A papel picado logic puzzle. Count the holes, find the creases, and make the cuts.">
  <meta name="theme-color" content="#1b1233">
  <title>Cuts in the Folded Banner</title>
  <link rel="icon" href="icon.svg">
  %SCRIPTS%
  %STYLES%
</head>
<body></body>
</html>
