<!doctype html>
<html lang="en">
<head>
  <meta charset="utf-8">
  <meta name="viewport" content="width=device-width, initial-scale=1">
  <title>Timbers Inside a Log</title>
  <meta name="description" content="Lay out posts and boards within both ends of a tapered log, see the grain on each face, and print the ink lines.">
  <link rel="icon" href="/icon.svg">
  %SCRIPTS%
  %STYLES%
</head>
<body></body>
</html>
