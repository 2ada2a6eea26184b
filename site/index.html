<!doctype html>
<html lang="en">
<head>
  <meta charset="utf-8">
  <meta name="viewport" content="width=device-width, initial-scale=1">
  <title>The Hill in Our Corn</title>
  <meta name="description" content="Move a village ahead of a slow volcano, one cart at a time.">
  %SCRIPTS%
  %STYLES%
</head>
<body></body>
</html>
