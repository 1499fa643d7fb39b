<!doctype html>
<html lang="en">
<head>
  <meta charset="utf-8">
  <meta name="viewport" content="width=device-width, initial-scale=1">
  <title>Reading the Train Graph</title>
  <meta name="description" content="A drill on time and distance charts: find where a late train will first hold up another.">
  <link rel="icon" href="/roundel.svg">
  %SCRIPTS%
  %STYLES%
</head>
<body></body>
</html>
