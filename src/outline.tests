import ./helpers { picked }
import ./tokens { HtmlParser }

fn where_true(page: Str, test: fn(Node) -> Bool) -> Text {
  outline(HtmlParser.tokens(page)).filter(test).map(node => node.token.span.text_in(page)).join("")
}

fn boundaries(page: Str) -> Text { where_true(page, node => node.is_boundary()) }

fn kept_words(page: Str) -> Text {
  where_true(page, node => node.token.kind is :word and node.scope.is_kept)
}

test "blocks are boundaries, and links and emphasis aren't" {
  expect boundaries("<p>a <a>b<br><b>c</b></a><!-- d --></p><hr>") == "<p></p><hr>"
  expect boundaries("<pre>a b\nc</pre>\n") == "<pre>\n</pre>"
}

test "inline tags that don't pair up are loose, unless they nest around a block" {
  expect boundaries("<a><h2>a</h2></a>") == "<a><h2></h2></a>"
  (page, loose) = each(
    ("<b>a<i>b</b>c</i>", "<b><i></b></i>"),
    ("<b>a<i>b</i>", "<b>"),
    ("<b>a</br>b</b>", "<b></b>"),
  )

  expect boundaries(page) == "" and where_true(page, node => node.is_loose()) == loose
  expect boundaries("<p>a<b>b<p>c</b>d") == "<p><p>"
}

test "a kept run reaches its end tag, or else the last thing that it keeps" {
  (page, group) = each(
    ("<code>a</br>b </code>c", Group { contents_end: 5, end: 6 }),
    ("<code>a<i>b</i> <p>c", Group { contents_end: 5, end: 5 }),
  )

  expect outline(HtmlParser.tokens(page))[0].role == :kept_run_start(group)
}

test "a loose tag is a boundary if it ends what an earlier block began to keep" {
  expect where_true("<code>a<p>b</code>c", node => node.role is :loose_boundary) == "</code>"
}

test "code and translate=no are kept as they are" {
  expect kept_words("a<code>b</code><div translate=NO>c<p translate=yes>d</p>e</div>f") == "bce"
  expect kept_words("<html translate=no><body translate=no>a") == ""
}

test "translate=no ends with an element that has no end tag" {
  expect kept_words("<p translate=no>a<p>b<ul><li translate=no><p>c<li>d<li translate=no>e</ul>f")
    == "ace"

  expect kept_words("<table><tr translate=no><td>a<td>b<tr><td translate=no>c<td>d</table>")
    == "abc"
}

test "translate=no doesn't spread to what follows, whichever end tag is left out" {
  page = each(
    "<table><thead translate=no><tr><th>a<tbody><tr><td>b</table>",
    "<table><tbody translate=no><tr><td><p>a<tfoot><tr><td>b</table>",
    "<table><caption translate=no>a<colgroup translate=no><col><tr><td>b</table>",
    "<head translate=no><title>a</title><body>b",
    "<select><optgroup translate=no><option>a<optgroup><option>b</select>",
    "<select><option translate=no>a<option>b</select>",
    "<dl><dt translate=no>a<dd>b</dl>",
    "<ruby><rp translate=no>a<rt>b</ruby>",
    "<ul><li translate=no><b>a<li>b</ul>",
    "<p><span translate=no><i>a<p>b",
  )

  expect kept_words(page) == "a"
}

test "translate=no ends where a browser ends it, despite a slip in the markup" {
  page = each("<h2 translate=no>a</h3><p>b", "<table><tr><td translate=no><div>a<td>b</table>")
  expect kept_words(page) == "a"
}

test "translate=no ends with its element, whatever is left open inside it" (parts: List<u8>) {
  (start, end) = each(
    ("<table><tr><td", "<td>"),
    ("<table><tr><th", "<tr><td>"),
    ("<table><caption", "<tbody><tr><td>"),
    ("<ul><li", "<li>"),
    ("<dl><dt", "<dd>"),
    ("<h1", "</h2>"),
    ("<section", "</section>"),
  )

  inside = picked(
    ["<div>", "<address>", "<p>", "<b>", "<ruby>", "<ol><li></ol>", "<table><tr><td></table>"],
    parts,
  )
  expect kept_words("{start} translate=no>{inside}a{end}b") == "a"
}

test "translate=no covers all that's inside its element" {
  expect kept_words("<p translate=no>a<svg></svg>b</p>c") == "ab"
  expect kept_words("<p><span translate=no>a<svg></svg>b</span>c") == "ab"
  expect kept_words("<ul><li translate=no>a<ul><li>b</ul><li>c</ul>") == "ab"
}
