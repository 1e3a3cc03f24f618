<!doctype html>
<html lang="en">
<head>
  <meta charset="utf-8">
  <meta name="viewport" content="width=device-width, initial-scale=1">
  <title>A Jigsaw for Listening</title>
  <meta name="description" content="A jigsaw that you solve by ear, with a keyboard, whether or not you can see.">
  %SCRIPTS%
  %STYLES%
</head>
<body></body>
</html>
