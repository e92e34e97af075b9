<!doctype html>
<html lang="en">
<head>
  <meta charset="utf-8">
  <meta name="viewport" content="width=device-width, initial-scale=1">
  <title>Finding the Crossed Thread</title>
  <meta name="description" content="A foot loom troubleshooter that works back from a flaw in the cloth to the thread, pedal or tie that caused it.">
  <link rel="icon" href="icon.svg">
  %SCRIPTS%
  %STYLES%
</head>
<body></body>
</html>
