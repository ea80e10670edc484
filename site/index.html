<!doctype html>
<html lang="en">
<head>
  <meta charset="utf-8">
  <meta name="viewport" content="width=device-width, initial-scale=1">
  <meta name="description" content="See how scale, paper and overlap change the sheets in a walking map series, and the sales needed to break even.">
  <title>Map Series Sheet Planner</title>
  %SCRIPTS%
  %STYLES%
</head>
<body></body>
</html>
