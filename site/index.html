<!doctype html>
<html lang="en">
<head>
  <meta charset="utf-8">
  <meta name="viewport" content="width=device-width, initial-scale=1">
  <title>Fire Climbs the Hill</title>
  <meta name="description" content="Replay a long kiln’s temperature log as a glowing dragon, and see how fast the heat traveled.">
  %SCRIPTS%
  %STYLES%
</head>
<body></body>
</html>
