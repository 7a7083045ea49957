<!doctype html>
<html lang="en">
<head>
  <meta charset="utf-8">
  <meta name="viewport" content="width=device-width, initial-scale=1">
  <title>Rainbows on the Dog</title>
  <meta name="description" content="Wind up a hanging prism, and sweep rainbows across a sleeping dog.">
  <meta name="theme-color" content="#191826">
  <link rel="icon" href="/icon.svg">
  %SCRIPTS%
  %STYLES%
</head>
<body></body>
</html>
