<!doctype html>
<html lang="en">
<head>
  <meta charset="utf-8">
  <meta name="viewport" content="width=device-width, initial-scale=1">
  <meta name="description" content="A puzzle: angle fences along a conveyor until every chocolate arrives ready for the box.">
  <title>Every Chocolate Facing Forward</title>
  %SCRIPTS%
  %STYLES%
</head>
<body></body>
</html>
