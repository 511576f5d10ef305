<!doctype html>
<html lang="en">
<head>
  <meta charset="utf-8">
  <meta name="viewport" content="width=device-width, initial-scale=1">
  <meta name="description" content="A turning calculator that plans cuts, dial readings and a quote from the speeds and feeds that an old lathe really has.">
  <title>Passes on an Old Lathe</title>
  %SCRIPTS%
  %STYLES%
</head>
<body></body>
</html>
