<!doctype html>
<html lang="en">
<head>
  <meta charset="utf-8">
  <meta name="viewport" content="width=device-width, initial-scale=1">
  <title>Fair Canary Comparison</title>
  <meta name="description" content="A rollout console that compares a new release with the old one among like users.">
  %SCRIPTS%
  %STYLES%
</head>
<body></body>
</html>
