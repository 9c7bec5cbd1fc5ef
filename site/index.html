<!doctype html>
<html lang="en">
<head>
  <meta charset="utf-8">
  <meta name="viewport" content="width=device-width, initial-scale=1">
  <title>What the Computer Stores</title>
  <meta name="description" content="See how a decimal is rounded into a few bits, and exactly how much error one operation adds.">
  %SCRIPTS%
  %STYLES%
</head>
<body></body>
</html>
