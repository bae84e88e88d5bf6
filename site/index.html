<!doctype html>
<html lang="en">
<head>
  <meta charset="utf-8">
  <meta name="viewport" content="width=device-width, initial-scale=1">
  <meta name="description" content="A bedtime word puzzle. Mutter letter swaps until every worry has turned into something gentle.">
  <meta name="theme-color" content="#14122e">
  <title>Worries at the Bedside</title>
  <link rel="icon" href="moon.svg">
  %SCRIPTS%
  %STYLES%
</head>
<body></body>
</html>
