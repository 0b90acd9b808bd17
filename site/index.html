<!doctype html>
<html lang="en">
<head>
  <meta charset="utf-8">
  <meta name="viewport" content="width=device-width, initial-scale=1">
  <title>The Floppy Off Switch</title>
  <meta name="description" content="Pester a box that exists to switch itself off, with a rubbery finger that it must learn to swing.">
  %SCRIPTS%
  %STYLES%
</head>
<body></body>
</html>
