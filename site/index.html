<!doctype html>
<html lang="en">
<head>
  <meta charset="utf-8">
  <meta name="viewport" content="width=device-width, initial-scale=1">
  <title>When Good Risks Leave</title>
  <meta name="description" content="Set one insurance price for a mixed crowd and watch who walks away, then let in a rival who can tell them apart.">
  %SCRIPTS%
  %STYLES%
</head>
<body></body>
</html>
