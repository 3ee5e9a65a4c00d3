<!doctype html>
<html lang="en">
<head>
  <meta charset="utf-8">
  <meta name="viewport" content="width=device-width, initial-scale=1">
  <title>Exactly Seven Leagues</title>
  <meta name="description" content="Deliver seven letters in boots that only take one length of step.">
  <meta name="theme-color" content="#fbf4de">
  <link rel="icon" href="/boot.svg" type="image/svg+xml">
  %SCRIPTS%
  %STYLES%
</head>
<body></body>
</html>
