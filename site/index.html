<!doctype html>
<html lang="en">
<head>
  <meta charset="utf-8">
  <meta name="viewport" content="width=device-width, initial-scale=1">
  <title>Bolted Joint Release Sheet</title>
  <meta name="description" content="Checks that a truss joint's holes line up, that its bolts are the right length and that a wrench can reach them.">
  %SCRIPTS%
  %STYLES%
</head>
<body></body>
</html>
