<!doctype html>
<html lang="en">
<head>
  <meta charset="utf-8">
  <meta name="viewport" content="width=device-width, initial-scale=1">
  <title>Masks Between Gondolas</title>
  <meta name="description" content="A board game at a canal masquerade. Trade masks, lend your guests to your rival, and be the first to land two at the ball.">
  <link rel="icon" href="/icon.svg">
  %SCRIPTS%
  %STYLES%
</head>
<body></body>
</html>
