<!doctype html>
<html lang="en">
<head>
  <meta charset="utf-8">
  <meta name="viewport" content="width=device-width, initial-scale=1">
  <title>One Cutter, One Giant Cookie</title>
  <meta name="description" content="A tray of cookies has fused into one slab. Work out the cutter, and cut them apart.">
  <link rel="icon" href="icon.svg">
  %SCRIPTS%
  %STYLES%
</head>
<body></body>
</html>
