<!doctype html>
<html lang="en">
<head>
  <meta charset="utf-8">
  <meta name="viewport" content="width=device-width, initial-scale=1">
  <title>Content Policy Reader</title>
  <meta name="description" content="Paste a content security policy to see what governs each kind of resource, and why an address would be blocked.">
  %SCRIPTS%
  %STYLES%
</head>
<body></body>
</html>
