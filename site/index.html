<!doctype html>
<html lang="en">
<head>
  <meta charset="utf-8">
  <meta name="viewport" content="width=device-width, initial-scale=1">
  <title>Narration Waveform Checker</title>
  <meta name="description" content="Learn to spot clipping, clicks and splices in narrated audio, on a waveform that zooms down to single samples.">
  %SCRIPTS%
  %STYLES%
</head>
<body></body>
</html>
