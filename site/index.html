<!doctype html>
<html lang="en">
<head>
  <meta charset="utf-8">
  <meta name="viewport" content="width=device-width, initial-scale=1">
  <title>Panning for Words</title>
  <meta name="description" content="A word game: five swirls to wash out the gravel and keep the gold.">
  <meta name="theme-color" content="#0d2f36">
  <link rel="icon" href="/nugget.svg">
  %SCRIPTS%
  %STYLES%
</head>
<body></body>
</html>
