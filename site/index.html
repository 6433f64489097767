<!doctype html>
<html lang="en">
<head>
  <meta charset="utf-8">
  <meta name="viewport" content="width=device-width, initial-scale=1">
  <title>The Frog's Foam Nest</title>
  <meta name="description" content="Trace words through a nest of bubbles, and keep six frog eggs moist until they hatch.">
  <link rel="icon" href="/frog.svg">
  %SCRIPTS%
  %STYLES%
</head>
<body></body>
</html>
