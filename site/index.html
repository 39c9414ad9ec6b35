<!doctype html>
<html lang="en">
<head>
  <meta charset="utf-8">
  <meta name="viewport" content="width=device-width, initial-scale=1">
  <title>Fiber Cable Fault Trace</title>
  <meta name="description" content="Reads an OTDR trace, measures its splices and connectors, and says which pole is nearest the break.">
  <link rel="icon" href="/icon.svg">
  %SCRIPTS%
  %STYLES%
</head>
<body></body>
</html>
