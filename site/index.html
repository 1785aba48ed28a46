<!doctype html>
<html lang="en">
<head>
  <meta charset="utf-8">
  <meta name="viewport" content="width=device-width, initial-scale=1">
  <title>Towers on Tiptoe</title>
  <meta name="description" content="Race a vain rival to stack four-letter words, where no letter may come earlier in the alphabet than the one beneath it.">
  <link rel="icon" href="/icon.svg">
  %SCRIPTS%
  %STYLES%
</head>
<body></body>
</html>
