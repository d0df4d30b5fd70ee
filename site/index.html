<!doctype html>
<html lang="en">
<head>
  <meta charset="utf-8">
  <meta name="viewport" content="width=device-width, initial-scale=1">
  <title>The Breathing Elephant</title>
  <meta name="description" content="A word game. Grow each letter of a word into a rib, and breathe out a new word to wake a giant puppet.">
  %SCRIPTS%
  %STYLES%
</head>
<body></body>
</html>
