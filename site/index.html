<!doctype html>
<html lang="en">
<head>
  <meta charset="utf-8">
  <meta name="viewport" content="width=device-width, initial-scale=1">
  <title>The Hagglers’ Ledger</title>
  <meta name="description" content="A logic puzzle. Restore a torn ledger of offers by working out how everyone haggles.">
  <link rel="icon" href="icon.svg">
  %SCRIPTS%
  %STYLES%
</head>
<body></body>
</html>
