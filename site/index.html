<!doctype html>
<html lang="en">
<head>
  <meta charset="utf-8">
  <meta name="viewport" content="width=device-width, initial-scale=1">
  <meta name="description" content="Breed singing insects, and nudge their body clocks with a lamp until song covers the whole day.">
  <meta name="theme-color" content="#0d1320">
  <link rel="icon" href="/icon.svg">
  <title>The Cricket Night Watch</title>
  %SCRIPTS%
  %STYLES%
</head>
<body></body>
</html>
