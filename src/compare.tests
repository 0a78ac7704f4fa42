import random
import ./paragraphs { Content }

// Makes a page from paragraphs with | between them. One that begins with # is a heading.
fn page(source: Str) -> List<Paragraph> {
  var made = List<Paragraph>(), headings = List<Text>()
  for line in source.split('|') {
    if line.strip_prefix("#") is some(heading) {
      made.push(Paragraph(Content { text: heading }, []))
      headings = [heading]
    } else if not line.is_empty() {
      made.push(Paragraph(Content { text: line }, headings))
    }
  }

  made
}

fn joined(side: [Paragraph]) -> Text { side.map(paragraph => paragraph.content.text).join("|") }

fn compared(source: Str, current: Str) -> List<Text> {
  changes(page(source), page(current)).map(change => {
    "{change.kind.name}: {joined(change.passage.before)} > {joined(change.passage.after)}"
  })
}

// ## Moves

test "a paragraph that only moved isn't marked, even among other changes" {
  expect compared("Pay £5.|Call us.", "Call us.|Pay £5.").is_empty()
  expect compared("#A|Pay £5.|#B|Call us.", "#B|Pay £5.|#A|Call us.").is_empty()
  expect compared("#A|Pay £5.|Wait 2 days.|#B", "#A|Wait 3 days.|#B|Pay £5.")
    == ["deadline: Wait 2 days. > Wait 3 days."]
}

test "twins can move, if neither takes the other's place" {
  expect compared("#A|Get £20.|#B|Get £30.", "#B|Get £30.|#A|Get £20.").is_empty()
  expect compared("#A|Get £20.|Get £30.", "#A|Get £30.|Get £20.").is_empty()
  expect compared("#A|Get £20.|#B|Get £30.", "#A|#B|Get £20.|Get £30.").is_empty()
}

test "sections can be shuffled, and the paragraphs in each" (sections: [[u8]], seed: u64) {
  var rng = random.new(seed), before = List<Text>(), after = List<Text>()
  for number, amounts in sections {
    var lines = amounts.map(amount => "Get £{amount % 4}.")
    before.push("#Part {number}|{lines.join("|")}")
    rng.shuffle(edit lines)
    after.push("#Part {number}|{lines.join("|")}")
  }

  rng.shuffle(edit after)
  expect compared(before.join("|"), after.join("|")).is_empty()
}

// ## Numbers

test "a changed figure is marked with its kind" {
  expect compared("Get £20 a week.", "Get £20 a month.")
    == ["amount: Get £20 a week. > Get £20 a month."]
  expect compared("By 5 April.", "By 5 May.") == ["deadline: By 5 April. > By 5 May."]
  expect compared("Call 111.", "Call 112.") == ["number: Call 111. > Call 112."]
  expect compared("£2 or £3", "£3 or £2") == ["amount: £2 or £3 > £3 or £2"]
}

test "a changed link is marked, though the text is the same" {
  source = Paragraph(Content { text: "Apply", links: ["/old"] }, [])
  current = Paragraph(Content { text: "Apply", links: ["/new"] }, [])
  expect changes([source], [current]).map(change => change.kind) == [:link]
}

test "amounts that trade headings have changed" {
  expect compared("#Single|Get £20.|#Couple|Get £30.", "#Single|Get £30.|#Couple|Get £20.")
    == ["amount: Get £20. > Get £30.", "amount: Get £30. > Get £20."]
}

test "a number is marked even if its new value was already on the page" {
  expect compared("Get £20.|Get £30.", "Get £30.|Get £30.") == ["amount: Get £20. > Get £30."]
}

test "a table's rows are told apart by their first figure" {
  expect compared("1 child £20|2 child £30", "0 child £10|1 child £21|2 child £31") == [
    "amount:  > 0 child £10",
    "amount: 1 child £20 > 1 child £21",
    "amount: 2 child £30 > 2 child £31",
  ]
}

test "new and removed paragraphs are ranked by what they hold" {
  expect compared("Call us.|Pay £5.|Call us.", "Call us.|Be quick.")
    == ["wording:  > Be quick.", "amount: Pay £5. > ", "wording: Call us. > "]
}
