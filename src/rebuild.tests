import ./helpers { passage }
import ./passages { Piece }
import ./tokens { HtmlParser }

fn translated(html: Str, pairs: [(Str, Str)]) -> Text {
  var memory = Memory.new()
  for (source, target) in pairs {
    expect memory.offer(passage(source), passage(target)) is none
  }

  rebuild(Page.parse(html), memory)
}

test "only the passages change" {
  expect translated(
    "<UL class=a>\r\n <li>Wait.  Call 999\r\n or <A\nhref=x>ask</A>.<li><b>Wait.</b></UL>",
    [
      ("Wait.", "Warte."),
      ("Call [c1:999] or [1:<A href=x>]ask[1:</A>].", "[1:<A href=x>]Frag[1:</A>] bei [c1:999]."),
    ],
  ) == "<UL class=a>\r\n <li>Warte.  <A\nhref=x>Frag</A> bei 999.<li><b>Warte.</b></UL>"
}

test "a translated attribute moves with its tag" {
  expect translated("<p title='Map'>See <img alt=Map src=a> now", [
    ("Map", "Karte"),
    ("See [1/:<img alt=Map src=a>] now", "[1/:<img alt=Map src=a>] ansehen"),
  ]) == `<p title="Karte"><img alt="Karte" src=a> ansehen`
}

test "a translator's words can't become markup" {
  escaped = "&quot;&gt;&lt;script&gt;a &amp;amp; b"
  expect translated("<p title=Hi>Hi", [("Hi", `"><script>a &amp; b`)])
    == "<p title=\"{escaped}\">{escaped}"
}

const fragments: List<Text> = [
  "<p>",
  "</p>",
  "<li>",
  "<b>",
  "</b>",
  "<a href='x?a&b' title=Go>",
  "</a>",
  "<br>",
  "<pre>",
  "<img alt='A map'>",
  "<!-- c -->",
  "<code>",
  "</code>",
  "<i translate=no>",
  "</i>",
  "<title>t</title>",
  "<script>a<b</script>",
  " ",
  " ",
  "\r\n",
  "word",
  "Stop.",
  "é",
  "&amp;",
  "&nbsp;",
  "999",
  "gov.uk ",
]

fn page_of(parts: [u8]) -> Page {
  Page.parse(parts.map(part => fragments[Int(part) % fragments.size]).join(""))
}

// Translates every passage, by changing each run of its words.
fn memory_for(page: Page, change: fn(Str) -> Text) -> Memory {
  var memory = Memory.new()
  for source in page.passages() {
    pieces: List<Piece> = source.pieces.map(piece => {
      if piece is :words(text) { :words(change(text)) } else { piece }
    })

    expect memory.offer(source, Passage.of(pieces)) is none
  }

  memory
}

test "every passage may come back untranslated, and then the page is the same" (parts: List<u8>) {
  page = page_of(parts)
  expect rebuild(page, memory_for(page, text => copy text)) == page.html
}

// Lists the tags and the characters that a browser would find, without the spaces.
fn structure(html: Str) -> Text {
  HtmlParser.tokens(html)
    .map(token => match token.kind {
      :word => token.text
      :space => ""
      else => "<{token.kind} {token.text} {token.attributes.map(each => (each.name, each.value))}>"
    })
    .join("")
}

test "a translation changes the words and nothing else" (parts: List<u8>) {
  page = page_of(parts)
  rebuilt = rebuild(page, memory_for(page, text => text.replace("o", "ø").replace("m", "µ")))
  expect structure(rebuilt).replace("ø", "o").replace("µ", "m") == structure(page.html)
}
