<!doctype html>
<html lang="en">
<head>
  <meta charset="utf-8">
  <meta name="viewport" content="width=device-width, initial-scale=1">
  <title>Whisking Hollandaise</title>
  <meta name="description" content="Whisk butter into ever smaller droplets until the sauce stands in quivering peaks, or pour too fast and watch it split.">
  <link rel="icon" href="/icon.svg">
  %SCRIPTS%
  %STYLES%
</head>
<body></body>
</html>
