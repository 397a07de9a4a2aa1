<!doctype html>
<html lang="en">
<head>
  <meta charset="utf-8">
  <meta name="viewport" content="width=device-width, initial-scale=1">
  <meta name="description" content="Arrange one row of colored glass letters so that three lamps each cast a different word.">
  <meta name="theme-color" content="#100a14">
  <link rel="icon" href="/icon.svg">
  <title>Three Shadows, Three Words</title>
  %SCRIPTS%
  %STYLES%
</head>
<body></body>
</html>
