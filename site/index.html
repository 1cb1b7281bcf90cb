<!doctype html>
<html lang="en">
<head>
  <meta charset="utf-8">
  <meta name="viewport" content="width=device-width, initial-scale=1">
  <title>Close Enough for Coffee</title>
  <meta name="description" content="Grow an Addis Ababa neighborhood of coffee circles, until nobody drinks alone.">
  <link rel="icon" href="/jebena.svg">
  %SCRIPTS%
  %STYLES%
</head>
<body></body>
</html>
