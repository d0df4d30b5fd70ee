<!doctype html>
<html lang="en">
<head>
  <meta charset="utf-8">
  <meta name="viewport" content="width=device-width, initial-scale=1">
  <title>The Breathing Elephant</title>
  <meta name="description" content="A word game. Grow each letter of a word into a rib, and breathe out a new word to wake a giant puppet.">
  <meta name="theme-color" content="#12132f">
  <link rel="icon" href="/icon.svg">
  %SCRIPTS%
  %STYLES%
</head>
<body></body>
</html>
