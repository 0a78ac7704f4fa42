<!doctype html>
<html lang="en">
<meta charset="utf-8">
<meta name="revision" content="7">
<title>Notices</title>
<main>
  <h1>Notices</h1>
  <p id="changes">Tell us within 28 days if your circumstances change.</p>
</main>
</html>
