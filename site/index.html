<!doctype html>
<html lang="en" class="dark">
<head>
  <meta charset="utf-8">
  <meta name="viewport" content="width=device-width, initial-scale=1">
  <meta name="description" content="Fill crisp shells for a circle of eaters, and keep the round unbroken through the evening rush.">
  <meta name="theme-color" content="#2a1433">
  <link rel="icon" href="/icon.svg">
  <title>One More Pani Puri</title>
  %SCRIPTS%
  %STYLES%
</head>
<body></body>
</html>
