// Finds the amounts, deadlines and other numbers in a passage. They decide how high a change is
// ranked. They don't decide whether it's marked, so a figure that's missed here is still reported.
import unicode

// What a change is about, from the most urgent to the least.
pub type Kind = amount | deadline | number | link | wording

// The order that editors are promised. Claims go by this, so reordering Kind can't change them too.
pub spec fn priority(kind: Kind) -> Int {
  match kind {
    :amount => 1
    :deadline => 2
    :number => 3
    :link => 4
    :wording => 5
  }
}

// Something that a reader acts on, such as "£26.05 a week" or the target of a link.
pub data Figure { kind: Kind, text: Text }

pub data Reading {
  figures: List<Figure>,
  // The text with a # in place of each figure.
  pattern: Text,
}

// The part that a token can play in a figure.
type Role =
  | quantity  // 26.05, twelve
  | scale     // the m of £5m
  | money     // £, pounds, %
  | calendar  // April, Monday, 2027-04-05
  | period    // days, month
  | clock     // am, pm
  | sign      // the - of -5
  | joiner    // the "of" of "5th of April"
  | prose

data Token { role: Role, start: Size, end: Size }

const vocabulary: Map<Text, Role> = index_words([
  (:quantity, "zero one two three four five six seven eight nine ten eleven twelve thirteen"),
  (:quantity, "fourteen fifteen sixteen seventeen eighteen nineteen twenty thirty forty fifty"),
  (:quantity, "sixty seventy eighty ninety hundred thousand million billion half quarter once"),
  (:quantity, "twice first second third fourth fifth sixth seventh eighth ninth tenth"),
  (:quantity, "eleventh twelfth thirteenth fourteenth fifteenth sixteenth seventeenth eighteenth"),
  (:quantity, "nineteenth twentieth thirtieth thirds quarters fifths"),
  (:scale, "k m bn"),
  (:money, "pound pounds pence p dollar dollars cent cents euro euros percent gbp usd eur"),
  (:calendar, "january february march april june july august september october november december"),
  (:calendar, "jan feb mar apr jun jul aug sep sept oct nov dec noon midday midnight"),
  (:calendar, "monday tuesday wednesday thursday friday saturday sunday mon tue wed thu fri"),
  (:calendar, "daily weekly fortnightly monthly quarterly yearly annually"),
  (:period, "minute minutes hour hours day days week weeks fortnight month months year years"),
  (:period, "min mins hr hrs night nights"),
  (:clock, "am pm a.m p.m"),
  (:joiner, "a an per each every of working business calendar st nd rd th /"),
])

fn index_words(rows: [(Role, Str)]) -> Map<Text, Role> {
  var roles = Map<Text, Role>()
  for (role, words) in rows {
    for word in words.words() { roles[word] = role }
  }

  roles
}

pub fn read(lines: Str) -> Reading {
  var figures = List<Figure>(), pattern = "", copied = 0
  tokens = tokenize(lines)
  text = lines.replace("\n", " ")
  for run in tokens.split_where(token => token.role is :prose) {
    span = trim_joiners(run)
    kind = kind_of(span) else continue
    (start, end) = (span[0].start, span[span.size - 1].end)
    figures.push(Figure { kind, text: text[start..end] })
    pattern.add("{text[copied..start]}#")
    copied = end
  }

  pattern.add(text[copied..])
  Reading { figures, pattern }
}

// Keeps the joiner before a period, since "a month" is as much a deadline as "one month". A scale
// can end a figure, but not begin one.
fn trim_joiners(run: [Token]) -> [Token] {
  first = run.find_where(token => token.role is not :joiner | :scale) else return run[..0]
  last = run.find_last_where(token => token.role is not :joiner) else return run[..0]
  start = if first > 0 and run[first].role is :period { first - 1 } else { first }
  run[start..last + 1]
}

fn kind_of(span: [Token]) -> Kind? {
  roles = span.map(token => token.role)
  has_quantity = roles.has(:quantity)
  if roles.has(:money) and (has_quantity or roles.has(:calendar)) { return :amount }
  if roles.has(:calendar) or (roles.has(:period) and span.size > 1) { return :deadline }
  if not has_quantity { return none }
  if roles.has(:clock) { :deadline } else { :number }
}

fn tokenize(text: Str) -> List<Token> {
  var tokens = List<Token>(), start: Size = 0
  while char_at(text, start) is some(first) {
    end = token_end(text, start, first)
    if not first.is_space() {
      token = Token { role: role_of(text, start, end, first), start, end }
      if start > 0 and text[start - 1] == '\n' and not can_follow_break(token.role, first) {
        tokens.push(Token { role: :prose, start: start - 1, end: start })
      }

      tokens.push(token)
    }

    start = end
  }

  tokens
}

// A figure ends with its line, unless the next one has its unit, such as "a week" or "pounds".
fn can_follow_break(role: Role, first: Char) -> Bool {
  role is :joiner | :period | :clock | :money and unicode.is_letter(first)
}

// A token is a word, a.m or p.m, a number with the punctuation inside it, or any other single
// character.
fn token_end(text: Str, start: Size, first: Char) -> Size {
  if text.bytes.slice(start, start + 4) is some(next)
      and (next.equals_no_case_ascii("a.m.") or next.equals_no_case_ascii("p.m.")) {
    return start + 3
  }

  var end = start + first.utf8_size()
  while char_at(text, end) is some(next) {
    continues = if is_numeral(first) {
      is_numeral(next)
        or (next is '.' | ',' | ':' | '/' | '-'
          and char_at(text, end + 1) is some(after)
          and is_numeral(after))
    } else {
      unicode.is_letter(first) and unicode.is_letter(next)
    }

    if not continues { break }
    end += next.utf8_size()
  }

  end
}

fn role_of(text: Str, start: Size, end: Size, first: Char) -> Role {
  token = text[start..end]
  if is_numeral(first) {
    return if is_date_or_time(token) { :calendar } else { :quantity }
  }

  if first == '%' or unicode.category(first) is :currency_symbol { return :money }
  if first is '-' | '−' | '.' {
    starts_word = start == 0 or text[start - 1].is_space()
    if starts_word and char_at(text, end) is some(next) and not next.is_space() { return :sign }
    return if first == '-' { :joiner } else { :prose }
  }

  // In lower case, these are nearly always other words.
  if token is "May" | "Sat" | "Sun" { return :calendar }
  vocabulary.get(token.lower_ascii()) else :prose
}

// Recognizes 2027, 2027-04-05, 2026/27, 5/4/2027, 5.4.2027 and 17:00.
fn is_date_or_time(token: Str) -> Bool {
  if token.has(':') or token.count("/") == 2 { return true }
  separators = ascii_set("-/.")
  parts = token.split_in(separators).list()
  has_year = parts.any(part => part.size == 4 and part.to_int() is some(n) and 1900 <= n <= 2099)
  has_year and (parts.size == 3 or not token.has('.'))
}

fn is_numeral(c: Char) -> Bool {
  unicode.category(c) is :decimal_number | :letter_number | :other_number
}

fn char_at(text: Str, at: Int) -> Char? { text.bytes.decode_char(at).map(found => found.0) }
