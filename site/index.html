<!doctype html>
<html lang="en">
<head>
  <meta charset="utf-8">
  <meta name="viewport" content="width=device-width, initial-scale=1">
  <title>The Dinner Table Border</title>
  <meta name="description" content="Flick bottle caps across a dining table, and settle who gets which dishes.">
  <meta name="theme-color" content="#15231c">
  <link rel="icon" href="/cap.svg">
  %SCRIPTS%
  %STYLES%
</head>
<body></body>
</html>
