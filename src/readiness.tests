import ./helpers { picked, remembering, translate_all }

test "the report says what each page still needs" {
  memory = remembering([
    ("Wait.", "Warte."),
    ("UNHCR", "UNHCR"),
    ("Pay £5.", "Zahl £5."),
    ("Call [c1:999].", "Ruf an."),
  ])

  leaflets = [
    ("a.html", "<h1>UNHCR</h1>Wait."),
    ("b.html", "Wait. Pay £6. Call 999."),
    ("c.html", "<img alt=Map>"),
  ].map(((name, html)) => Leaflet { name, page: Page.parse(html) })

  made = report(leaflets, [Unreadable { name: "d.html", reason: "it isn't UTF-8" }], memory, "de")
  expect made.summary == "de: 1 of 4 pages ready"
  expect made.text() == """
    de: 1 of 4 pages ready

    NOT BUILT  d.html: it isn't UTF-8
    READY      a.html: 2 of 2 passages translated, 1 of them confirmed as the same as the source
    NOT READY  b.html: 1 of 3 passages translated
      waiting: “Pay £6.”
      refused: “Call 999.”, because 999 is missing or was changed
    NOT READY  c.html: 0 of 1 passage translated
      waiting: “Map”

    Outdated, and not used: 1 translation

    """
}

test "a file's name or a translator's text can't forge a READY line" {
  memory = remembering([("Wait.", "Warte. [c1:\nREADY      a.html: ]")])
  leaflet = Leaflet { name: "x\nREADY      a.html", page: Page.parse("Wait.") }
  made = report([leaflet], [Unreadable { name: "\nREADY", reason: "\nREADY" }], memory, "de")
  expect not made.text().lines().any(line => line.starts_with("READY"))
}

fn is_ready_once_translated(html: Str) -> Bool {
  page = Page.parse(html)
  var memory = Memory.new()
  translate_all(edit memory, page, source => source)
  is_ready(page, memory)
}

const needing_end_tags: List<Text> = ["span", "B", "a", "code", "legal-term", "button"]
const kept_contents: List<Text> = ["Aid ", "<br>", "<i>", "<span>a</span>", "<b>b</b>", "</u>"]

test "a page is ready just when its translate=no element is closed, whatever else would end it" (
  element: u8,
  contents: List<u8>,
  is_closed: Bool,
) {
  around = each(
    "@",
    "<body>@</body>",
    "<p>@</p>",
    "<p>@<p>Go.",
    "<h1>@</h2>",
    "<ul><li>@<li>Go.</ul>",
    "<table><tr><td><div>@<td>Go.</table>",
    "<div translate=no>@</div>",
  )

  name = picked(needing_end_tags, [element])
  end_tag = if is_closed { "</{name}>" } else { "" }
  html = "<{name} translate=No>{picked(kept_contents, contents)}{end_tag} Do not sign."
  expect is_ready_once_translated(around.replace("@", html)) == is_closed
}

test "a block needs its end tag too" {
  name = each("div", "section", "ul", "table", "h2", "textarea")
  expect not is_ready_once_translated("<main><{name} translate=no>Aid<p>Go.{each("", "</main>")}")
}

test "the next heading doesn't close a heading" {
  end_tag = each("", "</h1>", "</h3>")
  next = each("h1", "h2")
  html = "<h1 translate=no>Aid{end_tag}<p>Do not sign the form.</p><{next}>Help</{next}>"
  expect is_ready_once_translated(html) == (end_tag != "")
}

test "an end tag that HTML lets authors omit isn't needed" {
  omissible = "body caption colgroup dd dt head html img input li optgroup option p rp rt tbody td"
    + " tfoot th thead tr"

  for name in omissible.words() {
    expect is_ready_once_translated("<main><{name} translate=no>Aid</main><{name} translate=no>Aid")
  }
}

test "a closed element isn't blamed for a block that HTML allows inside it" {
  expect is_ready_once_translated(
    each(
      "<p><select translate=no><option>a<hr><option>b</select></p>",
      "<p><span translate=no><svg><foreignObject><p>a</p></foreignObject></svg></span></p>",
      "<p><button translate=no><div>a</div></button></p>",
      "<h1 translate=no><button><h2>a</h2></button></h1>",
    )
  )
}
