<!doctype html>
<html lang="en">
<head>
  <meta charset="utf-8">
  <meta name="viewport" content="width=device-width, initial-scale=1">
  <title>One More Before Morning</title>
  <meta name="description" content="A tally for an overnight patching window, which keeps enough time in hand to roll every server back.">
  <link rel="icon" href="/icon.png">
  %SCRIPTS%
  %STYLES%
</head>
<body></body>
</html>
