<!doctype html>
<html lang="en">
<head>
  <meta charset="utf-8">
  <meta name="viewport" content="width=device-width, initial-scale=1">
  <title>What Happened to the Crate</title>
  <meta name="description" content="Sorts a shipment's motion log into rides, rests, tips and drops.">
  %SCRIPTS%
  %STYLES%
</head>
<body></body>
</html>
