import ./helpers { code, passage, picked }
import ./pages { Page }
import ./passages { Piece }

fn verdict(source: Str, target: Str) -> Refusal? {
  _ = Translation.checked(passage(source), passage(target)) catch refusal { return refusal }
  none
}

const call = "Call [c1:999] or [1:<a href=x>]ask us[1:</a>]."

test "codes may move with the grammar" {
  expect verdict(call, "[1:<a href=x>]Frag uns[1:</a>] oder ruf [c1:999] an.") is none
  expect verdict("Open 9am to 5pm", "Offen 9:00-17:00") is none
}

test "a code that's lost, changed, repeated or made up is refused" {
  link = "[1:<a href=x>]uns[1:</a>]"
  expect verdict(call, "Ruf {link}") == :missing(code("c1:999"))
  expect verdict(call, "Ruf 999 {link}") == :missing(code("c1:999"))
  expect verdict(call, "Ruf [c1:112] {link}") == :missing(code("c1:999"))
  expect verdict(call, "Ruf [c1:999] [1:<a href=y>]uns[1:</a>]") == :missing(code("1:<a href=x>"))
  expect verdict(call, "Ruf [c1:999], [c1:999] {link}") == :added(code("c1:999"))
  expect verdict(call, "Ruf [c1:999] {link}[2/:<script>]") == :added(code("2/:<script>"))
}

test "pairs have to nest as they did" {
  source = "[1:<b>]a[1:</b>] [2:<i>]b[2:</i>]"
  expect verdict(source, "[1:</b>]a[1:<b>] [2:<i>]b[2:</i>]") == :misplaced(code("1:</b>"))
  expect verdict(source, "[1:<b>]a[2:<i>][1:</b>]b[2:</i>]") == :misplaced(code("1:</b>"))
  expect verdict(source, "[1:<b>]a[2:<i>]b[2:</i>][1:</b>]") == :misplaced(code("2:<i>"))
}

// No page has such a passage, but an edited memory file may.
test "pairs that share an id are refused if they swap" {
  expect verdict("[1:<b>][1:<i>]a[1:</b>]", "[1:<i>][1:<b>]a[1:</b>]") == :misplaced(code("1:<b>"))
}

test "loose tags may move with the grammar, but have to come back in order" {
  source = "[t1:<b>][t2:<i>]You must[t3:</b>][t4:</i>] sign."
  expect verdict(source, "Dort [t1:<b>][t2:<i>]musst du[t3:</b>][t4:</i>] zeichnen.") is none
  expect verdict(source, "[t1:<b>][t2:<i>]Du musst[t3:</b>] zeichnen.") == :missing(code("t4:</i>"))
  expect verdict(source, "[t3:</b>][t2:<i>]Du musst[t1:<b>][t4:</i>] zeichnen.")
    == :misplaced(code("t3:</b>"))
  expect verdict("Call [c1:999][t1:</span>] now", "Jetzt[t1:</span>] [c1:999] anrufen") is none
}

test "a misnested link keeps its number, and something to click" {
  (start, end) = ("[t1:<a href=tel:999>][t2:<b>]", "[t3:</a>][t4:</b>]")
  expect verdict("Call {start}[c1:999]{end} or [c2:111]", "Ruf {start}[c2:111]{end} oder [c1:999]")
    == :misplaced(code("c2:111"))
  expect verdict("Or {start}ask{end}", "Frag {start} {end}")
    == :emptied(code("t1:<a href=tel:999>"))
  expect verdict("Or {start}ask", "Frag {start}") == :emptied(code("t1:<a href=tel:999>"))
}

test "a loose tag stays outside pairs, and after the kept element that it ends" {
  expect verdict("[1:<b>]Go[1:</b>][t2:</b>] on", "[1:<b>]Geh[t2:</b>][1:</b>] weiter")
    == :misplaced(code("t2:</b>"))
  kept = "[1/:<code><b>a</code>]"
  expect verdict("Type {kept}[t2:</b>]", "Tipp [t2:</b>]{kept}") == :misplaced(code("t2:</b>"))
}

test "two phone links can't swap their numbers" {
  expect verdict(
    "Call [1:<a href=tel:999>][c1:999][1:</a>] or [2:<a href=tel:111>][c2:111][2:</a>]",
    "Ruf [1:<a href=tel:999>][c2:111][1:</a>] oder [2:<a href=tel:111>][c1:999][2:</a>]",
  ) == :misplaced(code("c2:111"))
}

test "a link can't be left with nothing to click" {
  blank = each("", " ", "\u{a0}", "\u{200f}")
  expect verdict(call, "Ruf [c1:999] [1:<a href=x>]{blank}[1:</a>]")
    == :emptied(code("1:<a href=x>"))
  expect verdict("a [1:<i>][1:</i>] b", "c [1:<i>][1:</i>] d") is none
}

test "a line break is nothing to click" {
  expect verdict("Or [1:<a>]ask[2/:<br>]us[1:</a>]", "Frag uns [1:<a>][2/:<br>][1:</a>]")
    == :emptied(code("1:<a>"))
}

test "an override in the source doesn't excuse one that reverses its number" {
  expect verdict("Call \u{202d}[c1:112]", "Ruf \u{202e}[c1:112]") == :direction_override
}

test "a link needs something visible, however much else is in it" (parts: List<u8>) {
  unseen = picked(
    [
      " ",
      "\u{200f}",
      "[2/:<br>]",
      "[3/:<BR clear=all>]",
      "[4/:<wbr/>]",
      "[5/:<!-- a -->]",
      "[6:<b>][6:</b>]",
    ],
    parts,
  )
  source = "Or [1:<a>]ask{unseen}[1:</a>]"
  expect verdict(source, "Frag [1:<a>]{unseen}[1:</a>]") == :emptied(code("1:<a>"))
  expect verdict(source, "Oder [1:<a>]{unseen}frag[1:</a>]") is none
}

test "a translation may keep its source's overrides, and may add none" (sent: List<u8>, added: u8) {
  overrides: List<Text> = ["\u{202d}", "\u{202e}"]
  kept = picked(overrides, sent)
  source = "Call {kept}[c1:112]"
  expect verdict(source, "Ruf {kept}[c1:112]") is none
  expect verdict(source, "Ruf {kept}{picked(overrides, [added])}[c1:112]") == :direction_override
}

test "the words around a contact can't change it or add another" {
  expect verdict("Call [c1:999]", "Ruf [c1:999]1") == :new_contact("9991")
  expect verdict("Call [c1:999]", "Ruf [c1:999] oder ١١٢") == :new_contact("١١٢")
  expect verdict("See [c1:gov.uk]", "Siehe [c1:gov.uk].example") == :new_contact("gov.uk.example")
  expect verdict("Call [1/:<code>999</code>]", "Ruf 0[1/:<code>999</code>]") == :new_contact("0999")
  expect verdict("Call [1:<b>][c1:9][1:</b>][c2:99]", "[c2:99] ruf [1:<b>][c1:9][1:</b>]")
    == :broken_contact("999")

  expect verdict("Call [c1:112]", "Ruf \u{202e}[c1:112]") == :direction_override
}

test "codes alone aren't a translation" {
  expect verdict("Never call [c1:999]", "[c1:999].") == :no_words
}

test "the words around a linked contact are checked as those around 999 are" {
  around =
    each("Ruf @ an", "拨打@。", "Ruf (@), 7 Tage", "Ruf @ (24 h)", "Ruf +@", "Ruf 0 @", "Ruf *@#")
  expect (verdict("Call [c1:15]", around.replace("@", "[c1:15]")) is none)
    == (verdict("Call [c1:999]", around.replace("@", "[c1:999]")) is none)

  expect verdict("Call [c1:15]", "Ruf [c1:15]-2") == :new_contact("15-2")
  expect verdict("Ask [c1:я@помощь.рф]", "Пиши а[c1:я@помощь.рф]") == :new_contact("ая@помощь.рф")
}

test "a figure beside a linked number is still the translator's" {
  target = each("Ruf [c1:15] 24 Stunden am Tag", "Ruf [c1:15] rund um die Uhr")
  expect verdict("Call [c1:15] 24 hours a day", target) is none
  expect verdict("Call [c1:15] in 15 minutes", "Ruf [c1:15] in einer Viertelstunde") is none
}

// The passage of a leaflet that says "Use CONTACT now", with a link around some or all of that.
fn linked_passage(href: Str, contact: Str) -> Passage {
  html = each("Use <a>@</a> now", "<a>Use @</a> now", "<a>Use @ now</a>", "<a><p>Use @ now</p></a>")
  Page.parse(html.replace("@", contact).replace("<a>", "<a href=\"{href}\">")).passages()[0]
}

// Tries what a translator might do to the passage, while keeping each of its codes.
fn expect_only_exact_return(source: Passage, contact: Str, additions: [(Str, Str)]) {
  codes = source.pieces.filter(piece => piece is :code(_))
  good = Passage.of([Piece.words("Nimm ")] + codes + [Piece.words(" jetzt")])
  expect Translation.checked(source, good).target.shown() == "Nimm {contact} jetzt"

  for (before, after) in additions {
    longer = Passage.of([Piece.words("Nimm {before}")] + codes + [Piece.words("{after} jetzt")])
    expect Translation.checked(source, longer) fails _
  }

  for at in 1..codes.size {
    divided = Passage.of(good.pieces[..at + 1] + [Piece.words(" oder ")] + good.pieces[at + 1..])
    moved = Passage.of([Piece.words("Nimm ")] + codes[at..] + codes[..at])
    for target in [divided, moved] {
      if not target.shown().contains(contact) { expect Translation.checked(source, target) fails _ }
    }
  }
}

const dividers: List<Text> = [
  "",
  " ",
  "\u{a0}",
  ".",
  ". ",
  "-",
  " – ",
  "—",
  " (",
  ") ",
  "\u{ad}",
  "<b></b>",
  "<wbr>",
]

type MoreDigits = List<(u8, u8)> where it.size <= 6

test "a number that a link dials and shows comes back exactly, or is refused" (
  plus: u8,
  first: u8,
  more: MoreDigits,
  is_sms: Bool,
) {
  var dialed = "{first % 10}", html = picked(["", "+", "+ "], [plus]) + "{first % 10}"
  for (divider, digit) in more {
    dialed.add("{digit % 10}")
    html.add("{picked(dividers, [divider])}{digit % 10}")
  }

  source = linked_passage(if is_sms { "sms:{dialed}?body=1" } else { "tel:{dialed}" }, html)
  number = html.replace("<b></b>", "").replace("<wbr>", "")
  expect_only_exact_return(source, number, [("", "1"), ("", " 1"), ("", "-١")])

  // A number starts at its plus, so a digit before that is no part of it.
  if not number.starts_with("+") {
    expect_only_exact_return(source, number, [("1", ""), ("+", "")])
  }
}

const name_parts: List<Text> = ["o'", "a.", "b+", "c!", "d=", "é", "я", "助", "1", "e<b></b>"]

test "an address that a link goes to and shows comes back exactly, or is refused" (
  name: List<u8>,
  host: u8,
) {
  html = "{picked(name_parts, name)}n@{picked(["help.org", "помощь.рф"], [host])}"
  address = html.replace("<b></b>", "")
  source = linked_passage("mailto:{address}", html)
  expect_only_exact_return(source, address, [("x", ""), ("x.", ""), ("", "x"), ("", ".uk")])
}
