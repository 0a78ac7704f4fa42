import random

// Makes a page from paragraphs with | between them. One that begins with # is a heading.
fn page(source: Str) -> List<Paragraph> {
  var made = List<Paragraph>(), headings = List<Text>()
  for line in source.split('|') {
    if line.strip_prefix("#") is some(heading) {
      made.push(Paragraph(heading))
      headings = [heading]
    } else if not line.is_empty() {
      made.push(Paragraph(line, headings))
    }
  }

  made
}

fn joined(side: [Paragraph]) -> Text { side.map(paragraph => paragraph.content.text).join("|") }

fn compared(source: Str, current: Str) -> List<Text> {
  changes(page(source), page(current)).map(change => {
    "{change.kind.name}: {joined(change.passage.before)} > {joined(change.passage.after)}"
  })
}

// ## Moves

test "a paragraph that only moved isn't marked, even among other changes" {
  expect compared("Pay £5.|Call us.", "Call us.|Pay £5.").is_empty()
  expect compared("#A|Pay £5.|#B|Call us.", "#B|Pay £5.|#A|Call us.").is_empty()
  expect compared("#A|Pay £5.|Wait 2 days.|#B", "#A|Wait 3 days.|#B|Pay £5.")
    == ["deadline: Wait 2 days. > Wait 3 days."]
}

test "twins can move, if neither takes the other's place" {
  expect compared("#A|Get £20.|#B|Get £30.", "#B|Get £30.|#A|Get £20.").is_empty()
  expect compared("#A|Get £20.|Get £30.", "#A|Get £30.|Get £20.").is_empty()
  expect compared("#A|Get £20.|#B|Get £30.", "#A|#B|Get £20.|Get £30.").is_empty()
}

test "sections can be shuffled, and the paragraphs in each" (sections: [[u8]], seed: u64) {
  var rng = random.new(seed), before = List<Text>(), after = List<Text>()
  for number, amounts in sections {
    var lines = amounts.map(amount => "Get £{amount % 4}.")
    before.push("#Part {number}|{lines.join("|")}")
    rng.shuffle(edit lines)
    after.push("#Part {number}|{lines.join("|")}")
  }

  rng.shuffle(edit after)
  expect compared(before.join("|"), after.join("|")).is_empty()
}

// ## Numbers

test "a changed figure is marked with its kind" {
  expect compared("Get £20 a week.", "Get £20 a month.")
    == ["amount: Get £20 a week. > Get £20 a month."]
  expect compared("By 5 April.", "By 5 May.") == ["deadline: By 5 April. > By 5 May."]
  expect compared("Call 111.", "Call 112.") == ["number: Call 111. > Call 112."]
  expect compared("£2 or £3", "£3 or £2") == ["amount: £2 or £3 > £3 or £2"]
}

test "an amount that changes only in its scale or its period is still an amount" {
  expect compared("Up to £5m.", "Up to £5bn.") == ["amount: Up to £5m. > Up to £5bn."]
  expect compared("£20/week", "£20/month") == ["amount: £20/week > £20/month"]
}

test "a changed link is marked, though the text is the same" {
  source = Paragraph("Apply", links: ["/old"])
  current = Paragraph("Apply", links: ["/new"])
  expect changes([source], [current]).map(change => change.kind) == [:link]
}

test "amounts that trade headings have changed" {
  expect compared("#Single|Get £20.|#Couple|Get £30.", "#Single|Get £30.|#Couple|Get £20.")
    == ["amount: Get £20. > Get £30.", "amount: Get £30. > Get £20."]
}

test "a number is marked even if its new value was already on the page" {
  expect compared("Get £20.|Get £30.", "Get £30.|Get £30.") == ["amount: Get £20. > Get £30."]
}

// With so few values, most new ones were already on the page, and many just trade places.
type Few = Int where 0 <= it <= 2
type Wording = payment | wait | phone
data Line { section: Few, wording: Wording, was: Few, now: Few }

table Wording.kind(self) -> Kind {
  :payment => :amount
  :wait    => :deadline
  :phone   => :number
}

fn Line.paragraph(self, value: Few) -> Paragraph {
  text = match @wording {
    :payment => "Get £{value}."
    :wait => "Wait {value} days."
    :phone => "Call {value}."
  }

  Paragraph(text, ["Section {"x".repeat(@section + 1)}"])
}

test "just the values that a section has gained or lost are marked, among any moves" (
  lines: [Line],
  seed: u64,
) {
  source = lines.map(line => line.paragraph(line.was))
  var current = lines.map(line => line.paragraph(line.now)), rng = random.new(seed)
  rng.shuffle(edit current)
  found = changes(source, current)
  for line in lines {
    for value in [line.was, line.now] {
      paragraph = line.paragraph(value)
      gained = current.count(p => p == paragraph) - source.count(p => p == paragraph)
      added = found.filter(change => change.passage.after.has(paragraph))
      dropped = found.filter(change => change.passage.before.has(paragraph))
      expect (added.size, dropped.size) == (max(gained, 0), max(-gained, 0))
      expect (added + dropped).all(change => change.kind == line.wording.kind())
    }
  }
}

test "a table's rows are told apart by their first figure" {
  expect compared("1 child £20|2 child £30", "0 child £10|1 child £21|2 child £31") == [
    "amount:  > 0 child £10",
    "amount: 1 child £20 > 1 child £21",
    "amount: 2 child £30 > 2 child £31",
  ]
}

test "new and removed paragraphs are ranked by what they hold" {
  expect compared("Call us.|Pay £5.|Call us.", "Call us.|Be quick.")
    == ["wording:  > Be quick.", "amount: Pay £5. > ", "wording: Call us. > "]
}

// ## Splits

test "splitting or merging paragraphs changes nothing" {
  expect compared("Get £5. Call us.", "Get £5.|Call us.").is_empty()
  expect compared("Get £5.|Call us.", "Get £5. Call us.").is_empty()
  expect compared("Get £5. Call us.|Be quick.", "Get £5.|Call us. Be quick.").is_empty()
}

test "the pieces of a split can move" {
  expect compared("#A|Get £5. Wait 2 days.|#B", "#A|Wait 2 days.|#B|Get £5.").is_empty()
}

test "a number that changes during a split is marked" {
  expect compared("Get £5. Call us.", "Get £6.|Call us.")
    == ["amount: Get £5. Call us. > Get £6.|Call us."]
}

test "a split doesn't hide amounts that trade places" {
  expect compared("Single. Get £2. Couple. Get £3.", "Single.|Get £3.|Couple.|Get £2.")
    == ["amount: Single. Get £2. Couple. Get £3. > Single.|Get £3.|Couple.|Get £2."]
  expect compared("#A|Get £2. Ask.|#B|Get £3. Ask.", "#A|Get £3.|Ask.|#B|Get £2.|Ask.")
    == ["amount: Get £2. Ask. > Get £3.|Ask.", "amount: Get £3. Ask. > Get £2.|Ask."]
}

test "nor does splitting or merging two paragraphs, whose amounts trade places" {
  (whole, split) = ("Single. Get £2.|Couple. Get £3.", "Single.|Get £3.|Couple.|Get £2.")
  expect compared(whole, split)
    == ["amount: Single. Get £2. > Single.|Get £3.", "amount: Couple. Get £3. > Couple.|Get £2."]
  expect compared(split, whole)
    == ["amount: Single.|Get £3. > Single. Get £2.", "amount: Couple.|Get £2. > Couple. Get £3."]
  expect compared("£2 Single.|£3 Couple.", "£2|Couple.|£3|Single.")
      .count(change => change.starts_with("amount"))
    >= 2
}

test "a split whose piece gave way to a twin isn't taken for a rewording" {
  expect compared("#A|£1|#B|Carer: £2", "#A|#B|£2|#Carer:|£1").has("amount: Carer: £2 > ")
}

test "twins that are broken in new places are followed in page order" {
  expect compared("A 0 is £0. A 1 is £0.|A 2 is £1.", "A 0 is £1.|A 1 is £0. A 2 is £1.")
    == ["amount: A 0 is £0. A 1 is £0.|A 2 is £1. > A 0 is £1.|A 1 is £0. A 2 is £1."]
}

data Sentence { amount: u8, ended_paragraph: Bool, ends_paragraph: Bool }

// Twins differ only in their figures. Other sentences each have a word of their own.
fn sentence_text(at: Size, amount: u8, are_twins: Bool) -> Text {
  "Part {if are_twins { "{at}" } else { "x".repeat(at + 1) }} pays £{amount}."
}

fn written(sentences: [Sentence], are_twins: Bool, is_last: fn(Sentence) -> Bool) -> Text {
  var text = ""
  for at, sentence in sentences {
    if at > 0 {
      text.add(if is_last(sentences[at - 1]) { "|" } else { " " })
    }

    text.add(sentence_text(at, sentence.amount, are_twins))
  }

  text
}

test "paragraph breaks can go anywhere, and don't hide a new amount" (
  sentences: List<Sentence>,
  are_twins: Bool,
  changed: u8,
) {
  source = written(sentences, are_twins, it => it.ended_paragraph)
  expect compared(source, written(sentences, are_twins, it => it.ends_paragraph)).is_empty()
  if sentences.is_empty() { return }

  var edited = copy sentences
  at = Int(changed) % sentences.size
  edited[at].amount +%= 1
  found = compared(source, written(edited, are_twins, it => it.ends_paragraph))
  new_sentence = sentence_text(at, edited[at].amount, are_twins)
  expect found.size == 1 and found[0].starts_with("amount") and found[0].contains(new_sentence)
}

// ## Rewording

test "a reworded paragraph is found, wherever it went" {
  expect compared(
    "Send us your claim form by post.|You get £5 for each child.|Thanks.",
    "Thanks.|For each child, you will get £5.|Send your claim form online.",
  )
    == [
      "wording: You get £5 for each child. > For each child, you will get £5.",
      "wording: Send us your claim form by post. > Send your claim form online.",
    ]
}

test "a paragraph that was split and reworded is one change" {
  expect compared(
    "You get £5 for each child. Send us the form by 5 April.",
    "You will get £5 for each child.|Unrelated news.|Send the form by 6 April.",
  )
    == [
      "deadline: You get £5 for each child. Send us the form by 5 April. > "
        + "You will get £5 for each child.|Send the form by 6 April.",
      "wording:  > Unrelated news.",
    ]
}

test "a new paragraph isn't taken for a piece of one that it resembles" {
  expect compared("Send the form by post.", "Send the form by fast post.|Send the form back.") == [
    "wording: Send the form by post. > Send the form by fast post.",
    "wording:  > Send the form back.",
  ]
}

test "rewording the headings doesn't hide amounts that trade places" {
  expect compared(
    "#Single|Get £20.|#Couples|Get £30.",
    "#Single people|Get £30.|#All couples|Get £20.",
  )
    == [
      "wording: Single > Single people",
      "amount: Get £20. > Get £30.",
      "wording: Couples > All couples",
      "amount: Get £30. > Get £20.",
    ]
}

table Token | text: Str {
  get       | " Get"
  call      | " call"
  five      | " £5"
  six       | " £6"
  paragraph | "|"
  heading   | "|#"
}

fn page_of(tokens: [Token]) -> List<Paragraph> {
  page(tokens.map(token => token.text).join("").replace("| ", "|").replace("# ", "#").trim())
}

fn times_said(word: Str, paragraphs: [Paragraph]) -> Int {
  paragraphs.sum(paragraph => paragraph.content.text.count(word))
}

test "the changes account for every word gained or lost" (before: [Token], after: [Token]) {
  (source, current) = (page_of(before), page_of(after))
  found = changes(source, current)
  for word in ["Get", "call", "£5", "£6"] {
    reported = found.sum(change => {
      times_said(word, change.passage.after) - times_said(word, change.passage.before)
    })

    expect reported == times_said(word, current) - times_said(word, source)
  }
}
