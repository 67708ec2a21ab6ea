<!doctype html>
<html lang="en">
<head>
  <meta charset="utf-8">
  <meta name="viewport" content="width=device-width, initial-scale=1">
  <title>Fluid Text Zoom Check</title>
  <meta name="description" content="Find the window widths where browser zoom fails to enlarge fluid text enough.">
  %SCRIPTS%
  %STYLES%
</head>
<body></body>
</html>
