import ./fixtures { library }

// Shows each paragraph of /a with its headings, links and notices.
fn assembled(pages: [(Str, Str)], edition: Edition = :current) -> List<Text> {
  found = library(pages).assemble(edition, "/a") catch e { return [e.reason] }
  found.map(paragraph => {
    links = paragraph.content.figures.filter(figure => figure.kind is :link)
    (paragraph.headings + [paragraph.content.text]).join(" > ")
      + links.map(link => " <{link.text}>").join("")
      + paragraph.notices.map(notice => " @{notice}").join("")
  })
}

fn cut(source: Str) -> List<Text> { assembled([("/a", source)]) }

// ## Paragraphs

test "spacing and the spelling of accents aren't part of the text" {
  expect cut("<p> Cafe\u{301}\n  <b>£5</b>&nbsp;off </p><p> </p>") == ["Café £5 off"]
}

test "a paragraph stands under its headings" {
  expect cut("<h1>A</h1><h2>B</h2>x<h2>C</h2><aside><h2>D</h2></aside>y")
    == ["A", "A > B", "A > B > x", "A > C", "A > D", "A > C > y"]
}

test "a lead-in or a label is a heading for its list" {
  expect cut("<p>Get:<ul><li>Single<ul><li>£2</ul><li>£3</ul>x")
    == ["Get:", "Get: > Single", "Get: > Single > £2", "Get: > £3", "x"]
  expect cut("<dl><dt>A<dd>£2<dt>B<dd>£3</dl>") == ["A", "A > £2", "B", "B > £3"]
}

test "a row is one paragraph, with its empty cells" {
  expect cut("<table><tr><td><p>A<p>B<td><td>£2</table>") == ["| A B | | £2 |"]
}

test "a link belongs to its text" {
  expect cut(`<a href="b"><p>Go <a href="#top">up</a></p></a><p><a href="/c"></a>`)
    == ["Go up </b> <#top>", "[link] </c>"]
}

// ## Notices

test "a notice can be a page, an element, or part of a sentence, and can embed others" {
  expect assembled([
    ("/a", `<h1>A</h1><div data-include="n/help"></div>`),
    (
      "/n/help",
      `<main><p>Get <span data-include="rates#week"></span> <a href="how">now</a></main>`,
    ),
    ("/n/rates", `<p>Other</p><b id="week">£5</b>`),
  ]) == ["A", "A > Get £5 now </n/how> @/n/help @/n/rates#week"]
}

test "a source revision has the notices that its translator saw" {
  pages = [("/a@1", `<p data-include="/n">`), ("/n@7", "£5"), ("/n", "£6")]
  expect assembled(pages, :source(Map.of_pairs([("/a", "1"), ("/n", "7")]))) == ["£5 @/n"]
  expect assembled(pages, :source(Map.of_pairs([("/a", "1")])))
    == ["the catalog has no revision for /n"]
}

test "a page with a gap in it is unavailable" {
  expect cut(`x<p data-include="/gone">`) == ["can't get /gone: status 404"]
  expect cut(`x<p data-include="#y">`) == ["/a has no element with the id y"]
  expect cut(`x<p data-include="/a">`) == ["/a includes itself"]
  expect cut(`x<p data-include="//other.example/n">`)
    == ["https://other.example/n isn't on the site"]
  expect cut("<main><script>draw()</script></main>") == ["/a has no text"]
}
