<!doctype html>
<html lang="en">
<head>
  <meta charset="utf-8">
  <meta name="viewport" content="width=device-width, initial-scale=1">
  <meta name="description" content="Work a tensile test through from its raw readings, and see whether the verdict depends on where you drew the line.">
  <title>Tensile Test Working</title>
  %SCRIPTS%
  %STYLES%
</head>
<body></body>
</html>
