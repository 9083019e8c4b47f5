import ./tokens { HtmlParser }

fn where_true(page: Str, test: fn(Node) -> Bool) -> Text {
  outline(HtmlParser.tokens(page)).filter(test).map(node => node.token.span.text_in(page)).join("")
}

fn boundaries(page: Str) -> Text { where_true(page, node => node.is_boundary) }

fn kept_words(page: Str) -> Text {
  where_true(page, node => node.token.kind is :word and node.scope.is_kept)
}

test "blocks are boundaries, and links and emphasis aren't" {
  expect boundaries("<p>a <a>b<br><b>c</b></a><!-- d --></p><hr>") == "<p></p><hr>"
  expect boundaries("<pre>a b\nc</pre>\n") == "<pre>\n</pre>"
}

test "inline tags that don't pair up in their block are boundaries" {
  expect boundaries("<a><h2>a</h2></a>") == "<a><h2></h2></a>"
  expect boundaries("<b>a<i>b</b>c</i>") == "<b><i></b></i>"
  expect boundaries("<b>a<i>b</i>") == "<b>"
}

test "code and translate=no are kept as they are" {
  expect kept_words("a<code>b</code><div translate=NO>c<p translate=yes>d</p>e</div>f") == "bce"
  expect kept_words("<html translate=no><body translate=no>a") == ""
}

test "translate=no ends with an element that has no end tag" {
  expect kept_words("<p translate=no>a<p>b<ul><li translate=no><p>c<li>d<li translate=no>e</ul>f")
    == "ace"

  expect kept_words("<table><tr translate=no><td>a<td>b<tr><td translate=no>c<td>d</table>")
    == "abc"
}
