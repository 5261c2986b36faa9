<!doctype html>
<html lang="en">
<head>
  <meta charset="utf-8">
  <meta name="viewport" content="width=device-width, initial-scale=1">
  <title>Teach the Mud to Talk</title>
  <meta name="description" content="Stack and turn notched lids over a burbling mud pot until it speaks.">
  %SCRIPTS%
  %STYLES%
</head>
<body></body>
</html>
