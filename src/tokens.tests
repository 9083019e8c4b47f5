import html
import ./helpers { picked }

fn listed(page: Str) -> Text {
  HtmlParser.tokens(page).map(token => "{token.kind.name}:{token.span.text_in(page)}").join("|")
}

test "each token knows its own bytes" {
  expect listed("<!doctype html><P>Café\r\n£5<br></p><!-- x -->")
    == "declaration:<!doctype html>|start_tag:<P>|word:Café|space:\r\n|word:£5|empty_tag:<br>"
      + "|end_tag:</p>|comment:<!-- x -->"
}

test "references are decoded" {
  expect HtmlParser.tokens("R&amp;D &pound;5").map(token => token.text) == ["R&D", " ", "£5"]
}

test "scripts, styles and a byte-order mark aren't words" {
  expect listed("\u{feff}<script>a < b</script><style>p</style><script>open")
    == "start_tag:<script>|end_tag:</script>|start_tag:<style>|end_tag:</style>|start_tag:<script>"
}

test "a title holds only text" {
  expect listed("<title>a<b></title>") == "start_tag:<title>|word:a<b>|end_tag:</title>"
}

test "no word that a browser shows is taken for a comment or a script" {
  comment = each("<!-->", "<!--->", "<!-- a --!>", "<!-- a -- > b -->")
  expect listed("{comment}Go<!-- c -->") == "comment:{comment}|word:Go|comment:<!-- c -->"
  expect listed("<script>a</SCRIPT x>Go") == "start_tag:<script>|end_tag:</SCRIPT x>|word:Go"
}

test "CDATA is text in a drawing, and elsewhere is a comment that the first > ends" {
  expect listed("<svg><![CDATA[Go]]></svg>") == "start_tag:<svg>|word:<![CDATA[Go]]>|end_tag:</svg>"
  expect listed("<![CDATA[a>Go]]>") == "comment:<![CDATA[a>|word:Go]]>"
}

test "an address in an attribute keeps its parameters" {
  address = "example.org/?a=1&region=2&copy=3"
  expect HtmlParser.tokens("<a title='{address}'>")[0].attribute("title") == address
}

test "what's never closed runs to the end of the page" {
  expect listed("<textarea>Name") == "start_tag:<textarea>|word:Name"
  expect listed("Go<!-- <p>Draft") == "word:Go|comment:<!-- <p>Draft"
}

test "attributes are found however they're quoted" {
  page = `é<img ALT = 'A &amp; "B" >' src=a/b.png hidden title="é" alt=second>`
  tag = HtmlParser.tokens(page)[1]
  expect tag.attributes.map(each => "{each.span.text_in(page)}")
    == [`ALT = 'A &amp; "B" >'`, "src=a/b.png", "hidden", `title="é"`, "alt=second"]
  expect tag.attribute("alt") == `A & "B" >`
  expect tag.attribute("href") is none
}

const text_fragments: List<Text> = [
  "Go",
  " ",
  "&amp;",
  ">",
  "< ",
  "<p>",
  "</p>",
  "<b>",
  "</>",
  "<!-- a -->",
  "<![if a]>",
  "<![a]>",
  "<!a>",
  "<?a>",
  "<![CDATA[a > b &amp; c]]>",
  "<svg><text><![CDATA[a > b &amp; c]]></text></svg>",
  "<svg/>",
]

// lib's html follows the standard that browsers do, and shares nothing with tokens.py.
test "a page's text is what a browser's tokenizer finds" (parts: List<u8>) {
  page = picked(text_fragments, parts)
  found = HtmlParser.tokens(page).filter(token => token.kind is :word | :space)
  expected = html.tokens(page).filter_map(token => if token is :text(text) { text } else { none })
  expect found.map(token => token.text).join("") == expected.join("")
}

test "an attribute's value is what a browser's tokenizer finds" (parts: List<u8>) {
  value = picked(["&", "&reg", "&amp", "&not", "&#169", "&euro", "in", ";", "=", " ", "é"], parts)
  expect HtmlParser.tokens("<a title='{value}'>")[0].attribute("title")
    == html.unescape_attribute(value)
}
