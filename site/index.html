<!doctype html>
<html lang="en" class="dark">
<head>
  <meta charset="utf-8">
  <meta name="viewport" content="width=device-width, initial-scale=1">
  <meta name="description" content="Grow a backyard observatory, one clear night at a time.">
  <meta name="theme-color" content="#080b16">
  <link rel="icon" href="/icon.svg">
  <title>Another Hour of Starlight</title>
  %SCRIPTS%
  %STYLES%
</head>
<body></body>
</html>
