<!doctype html>
<html lang="en" class="dark">
<head>
  <meta charset="utf-8">
  <meta name="viewport" content="width=device-width, initial-scale=1">
  <meta name="description" content="A neon puzzle. You know the length of every straight run of the tube, and none of its bends.">
  <meta name="theme-color" content="#0c0a11">
  <link rel="icon" href="icon.svg">
  <title>Bending the Glass Flamingo</title>
  %SCRIPTS%
  %STYLES%
</head>
<body></body>
</html>
