<!doctype html>
<html lang="en">
<head>
  <meta charset="utf-8">
  <meta name="viewport" content="width=device-width, initial-scale=1">
  <title>Three Eyebrows of Sympathy</title>
  <meta name="description" content="Wire up a listening robot's moods, then watch it sit through stories whose good news keeps turning bad.">
  <link rel="icon" href="icon.svg" type="image/svg+xml">
  %SCRIPTS%
  %STYLES%
</head>
<body></body>
</html>
