<!doctype html>
<html lang="en">
<head>
  <meta charset="utf-8">
  <meta name="viewport" content="width=device-width, initial-scale=1">
  <title>Blame the Right Frame</title>
  <meta name="description" content="A crash triage queue that asks whether a function is the culprit or just a bystander.">
  %SCRIPTS%
  %STYLES%
</head>
<body></body>
</html>
