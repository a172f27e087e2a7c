<!doctype html>
<html lang="en">
<head>
  <meta charset="utf-8">
  <meta name="viewport" content="width=device-width, initial-scale=1">
  <title>Dance for the Hollow Oak</title>
  <meta name="description" content="Steer a scout bee through her waggle dance, and win the swarm over to a hollow oak.">
  <meta name="theme-color" content="#132018">
  <link rel="icon" href="/icon.svg">
  %SCRIPTS%
  %STYLES%
</head>
<body></body>
</html>
