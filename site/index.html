<!doctype html>
<html lang="en">
<head>
  <meta charset="utf-8">
  <meta name="viewport" content="width=device-width, initial-scale=1">
  <title>Where the Dot Goes</title>
  <meta name="description" content="Sketch the path you expect from a dot on a rolling wheel, then watch the real one appear.">
  <meta name="theme-color" content="#0b1220">
  <link rel="icon" href="/icon.svg">
  %SCRIPTS%
  %STYLES%
</head>
<body></body>
</html>
