// Shows blocks as brackets.
fn shown(pieces: [Piece]) -> Text {
  parts: List<Text> = pieces.map(piece => match piece {
    :text(text) => text
    :link(target) => "<{target}>"
    :embed(target) => "@{target}"
    :open(_) => "("
    :close(_) => ")"
  })

  parts.join("")
}

fn content(source: Str) -> Text { shown(read(source).content()) }

test "only the main content is read, if the page has one" {
  expect content("<nav>Menu</nav><main><p>Get &pound;5</p></main><p>Legal") == "((Get £5))"
  expect content("<title>T</title><style>p</style><p>A<script>1</script></p><!-- 2 -->") == "(A)"
}

test "links, pictures and meaningful formatting are kept" {
  expect content(`<b>G</b>o <a href="/x">on</a><br><img alt="map">`) == "Go </x>on{line_break} map "
  expect content("<s>£5</s> 10<sup>2</sup>") == "(£5) 10^2"
}

test "missing and stray end tags lose no text" {
  expect content("<p>A<p>B<ul><li>C<li>D</ul>E") == "(A)(B)((C)(D))E"
  expect content("<div><main>A</div></b>B</main>") == "(AB)"
  expect content("<h2>A</h3>B") == "(A)B"
  expect content("<table><tr><td>A<td>B<tr><td>C</table>") == "(((A)(B))((C)))"
}

test "a notice takes the place of what its element holds" {
  expect content(`<div data-include="/n"><p>Loading</p></div>A`) == "(@/n)A"
  expect content(`<span data-include="/n"/>A`) == "@/nA"
}

test "a notice's element doesn't swallow what follows it when its end tag is left out" {
  expect content(
    each(
      `<table><thead data-include="/n"><tbody><tr><td>£5</table>`,
      `<ul><li data-include="/n"><i>Loading<li>£5</ul>`,
    )
  ).contains("£5")
}

test "a notice counts even outside the main content" {
  expect content(`<div data-include="/n"></div>Menu<main>A</main><i data-include="/m"></i>`)
    == "(@/n)(A)(@/m)"
}

test "an element can be picked by its id" {
  outline = read(`<p>A <span id="rate">£5</span></p><p id="b">B`)
  expect outline.element("rate").map(pieces => shown(pieces)) == "£5"
  expect outline.element("b").map(pieces => shown(pieces)) == "(B)"
  expect outline.element("c") is none
}

test "a page can name its revision" {
  expect read(`<meta name="revision" content="41">`.repeat(each(1, 2))).revisions == ["41"]
  expect read(`<meta name="author" content="41">`).revisions.is_empty()
}

type Name = main | p | li | td | h2 | template | s

test "blocks are balanced, however the tags are nested" (tags: [(Name, Bool)]) {
  source = tags.map(((name, is_end)) => "<{if is_end { "/" } else { "" }}{name.name}>").join("")
  var depth = 0
  for piece in read(source).content() {
    if piece is :open(_) { depth += 1 }
    if piece is :close(_) { depth -= 1 }
    expect depth >= 0
  }

  expect depth == 0
}

// `children` has the nests of tags that can follow each other in `parent`.
table Family | parent: Str | children: Str {
  items      | "ul"        | "li,li p,li ul li"
  terms      | "dl"        | "dt,dd,dd p"
  cells      | "table tr"  | "th,td,td p,td table tr td"
  rows       | "table"     | "tr th,tr td p"
  groups     | "table"     | "caption,thead tr th,tbody tr td,tbody tr td p,tfoot tr td"
  choices    | "select"    | "option"
  menus      | "select"    | "optgroup option"
  prose      | "div"       | "p,p,h2,ul li,hgroup,menu li,dialog,search"
}

type Holds = text | notice | notice_with_unclosed_tag
data Child { choice: u8, holds: Holds, leaves_out_ends: Bool }

fn written(family: Family, children: [Child], closes_all: Bool) -> Text {
  nests = family.children.split(',').list()
  var html = family.parent.words().map(name => "<{name}>").join("")
  for at, child in children {
    names = nests[Int(child.choice) % nests.size].words().list()
    html.add("<{names[0]} id={at} {if child.holds is :text { "" } else { "data-include=/n" }}>")
    for name in names[1..] { html.add("<{name}>") }
    html.add(if child.holds is :notice_with_unclosed_tag { "<i>{at}" } else { "{at}" })
    for name in reverse names {
      is_required = name is "ul" | "table" | "h2" | "hgroup" | "menu" | "dialog" | "search"
      if is_required or closes_all or not child.leaves_out_ends { html.add("</{name}>") }
    }
  }

  html
}

test "a page reads the same without the end tags that HTML lets it leave out" (
  family: Family,
  children: [Child],
) {
  (terse, whole) = (read(written(family, children, false)), read(written(family, children, true)))
  expect terse.content() == whole.content()
  for at in 0..children.size { expect terse.element("{at}") == whole.element("{at}") }
}
