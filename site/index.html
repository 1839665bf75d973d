<!doctype html>
<html lang="en">
<head>
  <meta charset="utf-8">
  <meta name="viewport" content="width=device-width, initial-scale=1">
  <title>Bidding Through Static</title>
  <meta name="description" content="Invent a bidding code, and send it to your partner through a storm.">
  %SCRIPTS%
  %STYLES%
</head>
<body></body>
</html>
