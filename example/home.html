<!doctype html>
<html lang="en">
  <head><title>Home</title></head>
  <body>
    <nav><a href="about.html">About</a></nav>
    <main>
      <h1>Welcome</h1>
      <div class="card">News</div>
    </main>
  </body>
</html>
