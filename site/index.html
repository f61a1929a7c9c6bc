<!doctype html>
<html lang="en">
<head>
  <meta charset="utf-8">
  <meta name="viewport" content="width=device-width, initial-scale=1">
  <title>A Word In Edgewise</title>
  <meta name="description" content="A night train, four talkers, and one thing to say. All you choose is when.">
  <meta name="theme-color" content="#14101c">
  <link rel="icon" href="favicon.svg" type="image/svg+xml">
  %SCRIPTS%
  %STYLES%
</head>
<body></body>
</html>
