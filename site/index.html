<!doctype html>
<html lang="en">
<head>
  <meta charset="utf-8">
  <meta name="viewport" content="width=device-width, initial-scale=1">
  <title>Sound by Sound: phonetic transcription explained</title>
  <meta name="description" content="Paste a transcription in the International Phonetic Alphabet, and see what every mark does.">
  %SCRIPTS%
  %STYLES%
</head>
<body></body>
</html>
