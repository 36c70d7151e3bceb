<!doctype html>
<html lang="en">
<head>
  <meta charset="utf-8">
  <meta name="viewport" content="width=device-width, initial-scale=1">
  <title>Waltz of Mop and Broom</title>
  <meta name="description" content="Draw the path of a twirling couple, so that the broom reaches every dusty tile before the mop does.">
  <link rel="icon" href="/icon.svg">
  %SCRIPTS%
  %STYLES%
</head>
<body></body>
</html>
