import ./helpers { written }
import ./pages { Page }

// `expected` has the link's words, with each contact written as a code.
fn expect_protected(href: Str, expected: Str) {
  words = helpers.passage(expected).shown()
  page = Page.parse("<a href=\"{href}\">{words}</a>")
  expect page.passages().map(written) == [expected]
}

test "the number that a link dials is one contact, however it's written" {
  (href, expected) = each(
    ("tel:3919", "Call [c1:39 19] now"),
    (" TEL:39%2019;ext=2", "Call ([c1:3.9 (19)]), then 2"),
    ("tel:+44-20-7946-0000", "Call [c1:+ 44 20 7946 0000]"),
    ("tel:3315", "Call [c1:(+33) 15]"),
    ("tel:15", "Call [c1:١٥]"),
    ("tel:*21", "Dial [c1:*21]"),
    ("sms:15,17&body=24", "Text 24 to [c1:15] or [c2:17]"),
  )

  expect_protected(href, expected)
}

test "other figures in a link stay ordinary words" {
  expect_protected("tel:999", "Our 24 hour line")
  expect_protected(each("15", "page:15", "tel:", "mailto:15"), "Room 15")
  expect_protected(
    "tel:15",
    each(
      "Open 9.15 or 15:30, for ages 10-15",
      "Call 15 30 or 30 15",
      "Call [c1:15] (24 hours) or [c2:115]",
      "Call [c1:15], 7 days a week",
      "Call [c1:15] 24 hours a day",
    ),
  )
}

test "the address that a link goes to is one contact, however it's written" {
  (href, expected) = each(
    ("MAILTO:o%27brien@help.org?subject=Ask", "Ask [c1:O’Brien@help.org]."),
    ("mailto:a!b@help.org, я@помощь.рф", "Ask [c1:a!b@help.org] or [c2:я@помощь.рф]"),
    ("mailto:o'brien@help.org", "Ask O'Brien"),
  )

  expect_protected(href, expected)
}

test "a link protects its number in each of its sentences, and nowhere else" {
  page = Page.parse(
    "<a href=tel:15>Ill? Call 15.</a><p><a href=tel:15>15</a> comes in 15 minutes<p>Call 15."
  )

  expect page.passages().map(written) == [
    "Ill?",
    "Call [c1:15].",
    "[1:<a href=tel:15>][c1:15][1:</a>] comes in 15 minutes",
    "Call 15.",
  ]
}

test "an unclosed link protects its number until the next link, but past a bare <a>" {
  (tag, number) = each(("<a href=x>", "15"), ("<a>", "[c1:15]"))
  page = Page.parse("<a href=tel:15>Call {tag}15 now")
  expect page.passages().map(written) == ["Call [t1:{tag}]{number} now"]
}
