<!doctype html>
<html lang="en">
<head>
  <meta charset="utf-8">
  <meta name="viewport" content="width=device-width, initial-scale=1">
  <title>The Deodorant Judge</title>
  <meta name="description" content="Four courts, two failed deodorants, one overpowering cologne, and a nose that is good for a dozen sniffs at most.">
  <link rel="icon" href="/icon.svg">
  %SCRIPTS%
  %STYLES%
</head>
<body></body>
</html>
