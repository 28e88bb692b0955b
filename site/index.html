<!doctype html>
<html lang="en">
<head>
  <meta charset="utf-8">
  <meta name="viewport" content="width=device-width, initial-scale=1">
  <meta name="description" content="Raise tadpoles into a frog chorus, where size sets pitch and every male looks for a gap in the noise.">
  <link rel="icon" href="/icon.svg">
  <title>The Biggest Voice Downstream</title>
  %SCRIPTS%
  %STYLES%
</head>
<body></body>
</html>
