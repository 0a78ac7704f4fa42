fn found(text: Str) -> Text {
  read(text).figures.map(figure => "{figure.kind.name} {figure.text}").join("; ")
}

test "an amount includes its currency, its sign and how often it's paid" {
  expect found("You get £26.05 a week.") == "amount £26.05 a week"
  expect found("Up to 1,200 € or 15% of it") == "amount 1,200 €; amount 15%"
  expect found("It's 55p, or twenty-five pounds") == "amount 55p; amount twenty-five pounds"
  expect found("A change of -£5, on £2000") == "amount -£5; amount £2000"
}

test "dates, times and periods are deadlines" {
  expect found("Apply by 5pm on the 5th of April 2027.")
    == "deadline 5pm; deadline 5th of April 2027"
  expect found("Reply within 28 working days, or a month")
    == "deadline 28 working days; deadline a month"
  expect found("From 2027-04-05 to 5/4/28 at 17:00")
    == "deadline 2027-04-05; deadline 5/4/28; deadline 17:00"
  expect found("You may apply in May") == "deadline May"
}

// If any part were left out of the figure, a change to that part would be ranked as wording.
test "an amount is read whole, however it's written" {
  scale = each("", "k", "m", "bn", " million")
  period = each("", " a week", " per night", "/month", " / year", " each day", "/hr", " weekly")
  amount = "{each("£5", "$1,200.50")}{scale}{period}"
  expect found("You get {amount}.") == "amount {amount}"
}

test "a deadline is read whole, however it's written" {
  day = each("5", "5th", "eleventh", "twelfth", "nineteenth", "twentieth", "thirty-first", "Sat 5")
  expect found("By {day} of April.") == "deadline {day} of April"
}

test "so is a time or a period" {
  deadline = "{each("5", "five", "5.30")} {each("pm", "p.m", "A.M", "hrs", "mins", "nights")}"
  expect found("It's {deadline}. Go.") == "deadline {deadline}"
}

test "other numbers are found in words and in any script" {
  expect found("Call 0300 200 3100 if you have two children") == "number 0300 200 3100; number two"
  expect found("Form CH2, part ٣, is ½ done") == "number 2; number ٣; number ½"
}

test "prose has no figures" {
  expect found(
    each("", "I am paid in pounds.", "The day that you move - or later", "I'm in and/or out")
  ) == ""
}

test "the pattern is the wording around the figures" {
  expect read("Claim £20 a week by 5 April.").pattern == "Claim # by #."
}

test "every digit is in a figure" (text: Text) {
  expect not read(text).pattern.chars.any(c => c.is_digit())
}
