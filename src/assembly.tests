import ./fixtures { library }

// Shows each paragraph of /a with its headings, links and notices.
fn assembled(pages: [(Str, Str)], edition: Edition = :current) -> List<Text> {
  found = library(pages).assemble(edition, "/a") catch e { return [e.reason] }
  found.map(paragraph => {
    links = paragraph.content.figures.filter(figure => figure.kind is :link)
    (paragraph.headings + [paragraph.content.text]).join(" > ")
      + links.map(link => " <{link.text}>").join("")
      + paragraph.notices.map(notice => " @{notice}").join("")
  })
}

fn cut(source: Str) -> List<Text> { assembled([("/a", source)]) }

// ## Paragraphs

test "spacing and the spelling of accents aren't part of the text" {
  expect cut("<p> Cafe\u{301}\n  <b>£5</b>&nbsp;off </p><p> </p>") == ["Café £5 off"]
}

test "a paragraph stands under its headings" {
  expect cut("<h1>A</h1><h2>B</h2>x<h2>C</h2><aside><h2>D</h2></aside>y")
    == ["A", "A > B", "A > B > x", "A > C", "A > D", "A > C > y"]
}

test "a lead-in or a label is a heading for its list" {
  expect cut("<p>Get:<ul><li>Single<ul><li>£2</ul><li>£3</ul>x")
    == ["Get:", "Get: > Single", "Get: > Single > £2", "Get: > £3", "x"]
  expect cut("<dl><dt>A<dd>£2<dt>B<dd>£3</dl>") == ["A", "A > £2", "B", "B > £3"]
}

test "a label lasts until the next one, or the end of its list" {
  expect cut("<dl><dt>A<dd><h3>B</h3>£2<dt>C<dd>£3</dl>x")
    == ["A", "A > B", "A > B > £2", "C", "C > £3", "x"]
}

test "a row is one paragraph, with its empty cells" {
  expect cut("<table><tr><td><p>A<p>B<td><td>£2</table>") == ["| A B | | £2 |"]
}

test "struck-out text says so" {
  expect cut("<s>£<b>5</b></s> £6<del><p>A<p>B</del>")
    == ["[struck out: £5] £6", "[struck out: A]", "[struck out: B]"]
}

test "a link belongs to its text" {
  expect cut(`<a href="b"><p>Go <a href="#top">up</a></p></a><p><a href="/c"></a>`)
    == ["Go up </b> <#top>", "[link] </c>"]
}

// ## Notices

test "a notice can be a page, an element, or part of a sentence, and can embed others" {
  expect assembled([
    ("/a", `<h1>A</h1><div data-include="n/help"></div>`),
    (
      "/n/help",
      `<main><p>Get <span data-include="rates#week"></span> <a href="how">now</a></main>`,
    ),
    ("/n/rates", `<p>Other</p><b id="week">£5</b>`),
  ]) == ["A", "A > Get £5 now </n/how> @/n/help @/n/rates#week"]
}

test "a source revision has the notices that its translator saw" {
  pages = [("/a@1", `<p data-include="/n">`), ("/n@7", "£5"), ("/n", "£6")]
  expect assembled(pages, :source(Map.of_pairs([("/a", "1"), ("/n", "7")]))) == ["£5 @/n"]
  expect assembled(pages, :source(Map.of_pairs([("/a", "1")])))
    == ["the catalog has no revision for /n"]
}

test "a page with a gap in it is unavailable" {
  expect cut(`x<p data-include="/gone">`) == ["can't get /gone: status 404"]
  expect cut(`x<p data-include="#y">`) == ["/a has no element with the id y"]
  expect cut(`x<p data-include="/a">`) == ["/a includes itself"]
  expect cut(`x<p data-include="//other.example/n">`)
    == ["https://other.example/n isn't on the site"]
  expect cut("<main><script>draw()</script></main>") == ["/a has no text"]
}

test "a notice's id can be percent-encoded, and a notice can be used twice" {
  embed = `<p data-include="/n#cyfradd-t%C5%B7">`
  expect assembled([("/a", embed + embed), ("/n", `<p>Other<p id="cyfradd-tŷ">£5`)])
    == ["£5 @/n#cyfradd-tŷ", "£5 @/n#cyfradd-tŷ"]
}

// ## Losing nothing

type Tag = p | div | span | h2 | section | ul | li | dl | dt | dd | table | caption | tr | td | del
type Markup = start(Tag) | end(Tag) | number | lead_in | picture | link | frame | notice

// The numbers and the links that a page's readers get, in order.
data Seen { numbers: List<Text> = [], links: List<Text> = [] }

// Each number and link is named for `prefix` and its position. `notice` is what /n holds, if this
// page may embed it.
fn written(markup: [Markup], prefix: Str, notice: Seen?) -> (Text, Seen) {
  var html = "", seen = Seen {}
  for at, item in markup {
    name = "{prefix}{at}"
    html.add(match item {
      :start(tag) => "<{tag.name}>"
      :end(tag) => "</{tag.name}>"
      :number => " {name} "
      :lead_in => " {name} :"
      :picture => "<img alt={name}>"
      :link => "<a href=/{name}></a>"
      :frame => "<iframe src=/{name}></iframe>"
      :notice => if notice is none { "" } else { "<b data-include=/n></b>" }
    })

    if item is :number | :lead_in | :picture { seen.numbers.push(name) }
    if item is :link | :frame { seen.links.push("/{name}") }
    if item is :notice and notice is some(inner) {
      seen = Seen { numbers: seen.numbers + inner.numbers, links: seen.links + inner.links }
    }
  }

  (html, seen)
}

test "every number and link of a page and its notice is in a paragraph, whatever the markup" (
  page: [Markup],
  notice: [Markup],
) {
  (notice_html, in_notice) = written(notice, "2", none)
  (page_html, expected) = written(page, "1", in_notice)
  site = library([("/a", "<main>Title {page_html}</main>"), ("/n", notice_html)])
  contents = site.assemble(:current, "/a").map(paragraph => paragraph.content)
  text = contents.map(content => content.text).join(" ")
  links = contents.flat_map(content => content.figures).filter(figure => figure.kind is :link)
  expect text.words().filter(word => word[0].is_digit()).map(word => "{word}") == expected.numbers
  expect links.map(link => link.text) == expected.links
}

// A number that's struck out, or isn't, in one of several blocks.
type Wrapper = bare | p | li | h2 | row | notice
data Mention { wrapper: Wrapper, is_struck: Bool, strikes_inside: Bool }

test "just the text that's struck out is marked so, in its own paragraph" (mentions: [Mention]) {
  var html = "Title", notices = ""
  for at, mention in mentions {
    number = if mention.is_struck and mention.strikes_inside { "<s>#{at}#</s>" } else { "#{at}#" }
    notices.add("<p id={at}>{number}</p>")
    block = match mention.wrapper {
      :bare => number
      :p => "<p>{number}</p>"
      :li => "<ul> <li>{number}</li> </ul>"
      :h2 => "<h2>{number}</h2>"
      :row => "<table><tr><td>{number}</table>"
      :notice => "<div data-include=/n#{at}></div>"
    }

    html.add(
      if mention.is_struck and not mention.strikes_inside {
        "<del>{block}</del> "
      } else {
        "{block} "
      }
    )
  }

  found = library([("/a", html), ("/n", notices)]).assemble(:current, "/a")
  texts = found.map(paragraph => paragraph.content.text)
  for at, mention in mentions {
    expect texts.any(text => text.contains("[struck out: #{at}#")) == mention.is_struck
  }

  expect texts.all(text => text.count("[") == text.count("]"))
}
