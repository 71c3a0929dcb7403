<!doctype html>
<html lang="en">
<head>
  <meta charset="utf-8">
  <meta name="viewport" content="width=device-width, initial-scale=1">
  <title>Between the Announcer’s Words</title>
  <meta name="description" content="Write a tune and mark when the announcer talks. The music repeats or skips bars to fit each gap.">
  <link rel="icon" href="/icon.svg">
  %SCRIPTS%
  %STYLES%
</head>
<body></body>
</html>
