<!doctype html>
<html lang="en">
<meta charset="utf-8">
<meta name="revision" content="41">
<title>Child Benefit</title>
<main>
  <h1>Child Benefit</h1>
  <p>Only one person can get Child Benefit for a child.</p>
  <h2>What you'll get</h2>
  <table>
    <tr><th>Who it's for</th><th>Rate</th></tr>
    <tr><td>Eldest child</td><td>£25.60 a week</td></tr>
    <tr><td>Other children</td><td>£16.95 a week</td></tr>
  </table>
  <p>It's paid every 4 weeks. You can't have it paid in cash.</p>
  <h2>How to claim</h2>
  <p>Send us the child's birth certificate by post.</p>
  <p>Fill in the <a href="/forms/ch2">claim form</a>.</p>
  <div data-include="/notices.html#changes"></div>
</main>
</html>
