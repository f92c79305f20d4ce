<!doctype html>
<html lang="en">
<head>
  <meta charset="utf-8">
  <meta name="viewport" content="width=device-width, initial-scale=1">
  <meta name="description" content="Choose an episode's advertising breaks at natural pauses, for several subscription plans.">
  <link rel="icon" href="/icon.svg">
  <title>Placing the Ad Breaks</title>
  %SCRIPTS%
  %STYLES%
</head>
<body></body>
</html>
