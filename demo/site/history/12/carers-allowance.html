<!doctype html>
<html lang="en">
<meta charset="utf-8">
<meta name="revision" content="12">
<title>Carer's Allowance</title>
<main>
  <h1>Carer's Allowance</h1>
  <p>You could get £83.30 a week if you care for someone.</p>
  <div data-include="/notices.html#changes"></div>
</main>
</html>
