<!doctype html>
<html lang="en">
<head>
  <meta charset="utf-8">
  <meta name="viewport" content="width=device-width, initial-scale=1">
  <title>Sharing the Morning’s Branches</title>
  <link rel="icon" href="/plants/hazel.svg">
  %SCRIPTS%
  %STYLES%
</head>
<body></body>
</html>
