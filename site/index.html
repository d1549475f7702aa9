<!doctype html>
<html lang="en">
<head>
  <meta charset="utf-8">
  <meta name="viewport" content="width=device-width, initial-scale=1">
  <title>A Year of Packaging Upkeep</title>
  <meta name="description" content="Compare ways to package an application by running each through the same year.">
  %SCRIPTS%
  %STYLES%
</head>
<body></body>
</html>
