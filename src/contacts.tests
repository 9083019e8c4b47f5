import ./helpers { picked }

test "a phone number is found whole" {
  number = each(
    "999",
    "116 123",
    "0808 801 0503",
    "+44 (0)20 7946 0000",
    "(+44) 20 7946 0000",
    "(020) 7946-0000",
    "030 / 12 34 56",
    "01.23.45.67.89",
    "0808\u{a0}801\u{a0}0503",
    "٠٨٠٨ ٨٠١",
  )

  expect listed("Call {number}. Or (ring {number}), now") == [number, number]
}

test "no part of a phone number is left to the translator" {
  number = each("9-1-1", "0800\u{a0} 11 22", "030/ 123 456", "(0 30) 12 34 56", "*120*1#")
  expect listed("Call {number}.") == [number]
}

const openings: List<Text> = [
  "0808", "+44", "+44 (0)20", "+(44) 20", "(+49 30) 12", "(0 30) 12", "٠٨",
]

const gaps: List<Text> = ["", " ", "\u{a0}", "\u{a0} ", "\u{202f}"]
const marks: List<Text> = ["", "-", "/", "\u{2011}", "–", "−"]
const dots: List<Text> = [".", "·", "•"]

type Joiner = spaced(before: u8, mark: u8, after: u8) | dot(u8)

test "a phone number is one contact, however its groups are divided" (
  opening: u8,
  groups: List<(Joiner, u8)>,
) {
  var number = picked(openings, [opening])
  for (joiner, digits) in groups {
    number.add(match joiner {
      :spaced(before, mark, after) =>
        picked(gaps, [before]) + picked(marks, [mark]) + picked(gaps, [after])
      :dot(dot) => picked(dots, [dot])
    })

    number.add("{digits}")
  }

  if number.char_list().count(unicode.is_digit) >= 5 {
    expect listed("Call {number} - or ({number}).") == [number, number]
  }
}

test "a phone number ends where an address begins" {
  expect listed("Call 111 - 111.nhs.uk") == ["111", "111.nhs.uk"]
}

test "brackets and small numbers beside a phone number aren't part of it" {
  expect listed("Call 111 (24 hours) or (999), 7 days a week") == ["111", "999"]
  expect listed("Open 9.30 to 17:00, for ages 10-12, at £49.18").is_empty()
}

test "an address is found without the sentence's punctuation" {
  address = each(
    "https://example.org/a_(b)?c=1&d=2#e",
    "www.flüchtlingsrat.example",
    "GOV.UK",
    "gov.uk/asylum-support/",
    "t.me/help",
    "example.org:8080/1234",
    "first.last+aid@example.org",
  )

  expect listed("See {address}. Or {address}, now? {address}?") == [address, address, address]
}

test "no part of an address is left to the translator" {
  address = each("un.org", "Refugee.Info", "https://example.org/शरणार्थी", "example.org/?a[]=b")
  expect listed("See {address}.") == [address]
}

const prefixes: List<Text> = ["", "www.", "https://", "help@"]
const names: List<Text> = ["un", "x", "Refugee", "red-cross", "111.nhs", "flüchtlingsrat"]
const endings: List<Text> = ["org", "Info", "COM", "org.uk", "Org.Uk"]

const path_parts: List<Text> = [
  "help", "/", "?a=1", "&b[]=2", "#top", "(en)", ".pdf", "%20", "शरणार्थी", "لُجوء",
]

test "an address is one contact, whatever it's made of" (
  prefix: u8,
  name: u8,
  ending: u8,
  path: List<u8>,
) {
  var address = "{picked(prefixes, [prefix])}{picked(names, [name])}.{picked(endings, [ending])}"
  if not path.is_empty() { address.add("/{picked(path_parts, path)}") }
  expect listed("See {address}, ({address}) or [{address}].") == [address, address, address]
}

test "an address ends where another script or a word begins" {
  expect listed("访问gov.uk/help获取") == ["gov.uk/help"]
  expect listed("وgov.uk، (see gov.uk/a) GOV.UK-approved") == ["gov.uk", "gov.uk/a", "GOV.UK"]
}

test "abbreviations aren't addresses" {
  expect listed("e.g. m.in. EE.UU. and/or wait...then stop.Next").is_empty()
}

test "an invisible mark doesn't hide an extra digit" {
  expect listed("\u{200f}999\u{200f}1\u{200f}") == ["999\u{200f}1"]
}

test "contacts are in order, and never empty" (parts: List<u8>) {
  alphabet = [
    "9",
    "12",
    "٣",
    " ",
    "(",
    ")",
    "+",
    "-",
    ".",
    "/",
    "@",
    ":",
    "://",
    "é",
    "org",
    "\u{ad}",
  ]
  text = parts.map(part => alphabet[Int(part) % alphabet.size]).join("")
  var end = 0
  for span in find(text) {
    expect span.start >= end and not span.text_in(text).is_empty()
    end = span.end
  }
}
