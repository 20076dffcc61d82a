<!doctype html>
<html lang="en">
<head>
  <meta charset="utf-8">
  <meta name="viewport" content="width=device-width, initial-scale=1">
  <title>Legs That Kept Growing</title>
  <meta name="description" content="Breed odd dogs, and find the household that each one was made for.">
  %SCRIPTS%
  %STYLES%
</head>
<body></body>
</html>
