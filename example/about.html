<!doctype html>
<html lang="en">
  <head><title>About</title></head>
  <body>
    <nav><a href="home.html">Home</a></nav>
    <main><p class="card">We make things.</p></main>
  </body>
</html>
