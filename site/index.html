<!doctype html>
<html lang="en">
<head>
  <meta charset="utf-8">
  <meta name="viewport" content="width=device-width, initial-scale=1">
  <meta name="description" content="A one-button game. Drop handfuls of rolling coins, hear how they ring, and corner the fakes.">
  <link rel="icon" href="/coin.svg">
  <title>The Coin That Rings False</title>
  %SCRIPTS%
  %STYLES%
</head>
<body></body>
</html>
