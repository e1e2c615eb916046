<!doctype html>
<html lang="en">
<head>
  <meta charset="utf-8">
  <meta name="viewport" content="width=device-width, initial-scale=1">
  <meta name="description" content="Sing at the right depths, and the ocean will bend your song to a distant whale.">
  <meta name="theme-color" content="#04080f">
  <title>Song Across the Deep</title>
  <link rel="icon" href="icon.svg">
  %SCRIPTS%
  %STYLES%
</head>
<body></body>
</html>
