<!doctype html>
<html lang="en">
<head>
  <meta charset="utf-8">
  <meta name="viewport" content="width=device-width, initial-scale=1">
  <title>Combine and Cart Timeline</title>
  <meta name="description" content="Slide a grain cart's visits along a timeline, and see when the combines stop and the field gets finished.">
  %SCRIPTS%
  %STYLES%
</head>
<body></body>
</html>
