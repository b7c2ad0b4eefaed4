<!doctype html>
<html lang="en">
<head>
  <meta charset="utf-8">
  <meta name="viewport" content="width=device-width, initial-scale=1">
  <title>Windows in the Sun Shell</title>
  <meta name="description" content="A logic puzzle on a sphere. Close a star in a shell of panels, and leave each planet the daylight that it was promised.">
  <meta name="theme-color" content="#0b0f1d">
  <link rel="icon" href="icon.svg">
  %SCRIPTS%
  %STYLES%
</head>
<body></body>
</html>
