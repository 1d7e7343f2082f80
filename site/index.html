<!doctype html>
<html lang="en">
<head>
  <meta charset="utf-8">
  <meta name="viewport" content="width=device-width, initial-scale=1">
  <title>Event Stream Timing Bench</title>
  <meta name="description" content="Drag events through debounce, throttle and more, and see why each one came late or never came.">
  %SCRIPTS%
  %STYLES%
</head>
<body></body>
</html>
