<!doctype html>
<html lang="en">
<head>
  <meta charset="utf-8">
  <meta name="viewport" content="width=device-width, initial-scale=1">
  <title>Whirling Tubes and Roarers</title>
  <meta name="description" content="Swing ribbed tubes and slats on strings, and hand them to friends to stack up a chord.">
  <meta name="theme-color" content="#15173f">
  <link rel="icon" href="/icon.svg">
  %SCRIPTS%
  %STYLES%
</head>
<body></body>
</html>
