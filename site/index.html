<!doctype html>
<html lang="en">
<head>
  <meta charset="utf-8">
  <meta name="viewport" content="width=device-width, initial-scale=1">
  <title>Appointments Behind Each Deposit</title>
  <meta name="description" content="Find which appointments make up each card deposit in your bank, and what you are still owed.">
  %SCRIPTS%
  %STYLES%
</head>
<body></body>
</html>
