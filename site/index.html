<!doctype html>
<html lang="en">
<head>
  <meta charset="utf-8">
  <meta name="viewport" content="width=device-width, initial-scale=1">
  <title>Amended List of Parties</title>
  <meta name="description" content="Keeps the numbers of a case's parties stable, builds its heading for any date, and checks a draft order against it.">
  <link rel="icon" href="/icon.svg">
  %SCRIPTS%
  %STYLES%
</head>
<body></body>
</html>
