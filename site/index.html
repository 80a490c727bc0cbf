<!doctype html>
<html lang="en">
<head>
  <meta charset="utf-8">
  <meta name="viewport" content="width=device-width, initial-scale=1">
  <meta name="description" content="Wave a finger through candle flames that lean, merge, gutter and relight down their own smoke.">
  <meta name="theme-color" content="#070304">
  <link rel="icon" href="/flame.svg">
  <title>Teasing the Candles</title>
  %SCRIPTS%
  %STYLES%
</head>
<body></body>
</html>
