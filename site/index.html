<!doctype html>
<html lang="en">
<head>
  <meta charset="utf-8">
  <meta name="viewport" content="width=device-width, initial-scale=1">
  <title>Streaks for the Broadcast</title>
  <meta name="description" content="An esports results log that finds the streaks, droughts and milestones worth mentioning on air.">
  %SCRIPTS%
  %STYLES%
</head>
<body></body>
</html>
