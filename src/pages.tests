import ./helpers { picked, written }

fn listed(html: Str) -> List<Text> { Page.parse(html).passages().map(written) }

test "links, emphasis and phone numbers are protected" {
  expect listed(
    "<p>It's <b>free</b>. Call 0808\n 801 0503 or <a\nhref='a?b&amp;c'><i>write</i></a>."
  )
    == [
      "It's [1:<b>]free[1:</b>].",
      "Call [c1:0808 801 0503] or [1:<a href='a?b&amp;c'>][2:<i>]write[2:</i>][1:</a>].",
    ]
}

test "the address that a link goes to and shows is protected whole" {
  expect listed(`<a href="mailto:o'brien@help.org">Ask o'brien@help.org</a>`)
    == ["Ask [c1:o'brien@help.org]"]
}

test "the same wording is the same passage, however it's written" {
  expect listed("<li>Caf&eacute;\r\n  &amp; advice")
    == listed("<h2><a href=x>Café & advice</a></h2>")
}

test "what's kept isn't offered for translation" {
  page =
    Page.parse("<p>Ask <span translate=no>Safe <b>Haven</b></span><p translate=no>Acme<td>999<td>-")
  expect page.passages().map(written) == ["Ask [1/:<span translate=no>Safe <b>Haven</b></span>]"]
  expect page.kept.map(slot => slot.passage.shown()) == ["Acme", "999"]
}

test "translate=yes inside what's kept is a passage, and the rest is still kept" {
  expect listed("Ask <span translate=no>Acme <i translate=yes>(closed today)</i></span>")
    == ["Ask", "(closed today)"]

  page = Page.parse("<p translate=no>15 <b translate=yes>ambulance</b>")
  expect page.passages().map(written) == ["ambulance"]
  expect page.kept.map(slot => slot.passage.shown()) == ["15"]
}

test "attributes that people read are passages too" {
  html = `<meta name=Description content="Help: 999"><meta name=viewport content=wide>`
    + `<title>Rights</title><p>See <img src=a.png alt="the map"><img alt="">`
    + `<input type=submit value=Send><input value=secret><img alt=Acme translate=no>`

  expect Page.parse(html).attributes.map(slot => written(slot.passage))
    == ["Help: [c1:999]", "the map", "Send"]

  expect listed(html)[..2] == ["Help: [c1:999]", "Rights"]
}

test "a page is in English unless it says otherwise" {
  expect Page.parse("<html lang=de-AT>").language == "de-AT"
  expect Page.parse(each("", "<html>", "<html lang=''>", "<html lang='\">'>")).language == "en"
}

test "a sentence has the loose tags that are in it, and their other ends" {
  expect listed("<p><u><b><i>You must</b></i> sign <s>it.</s></u>")
    == ["[t1:<b>][t2:<i>]You must[t3:</b>][t4:</i>] sign [5:<s>]it.[5:</s>]"]
  expect listed("<p>Do <b><i>not.</b></i></u> Ask</br>us </span> now.")
    == ["Do [t1:<b>][t2:<i>]not.[t3:</b>][t4:</i>]", "Ask[1/:</br>]us [t2:</span>]now."]
}

test "two sentences don't share a loose tag" {
  expect listed("Go <b>on.<i></b>Stop</i> it.")
    == ["Go [t1:<b>]on.[t2:<i>][t3:</b>]", "Stop[t1:</i>] it."]
}

test "loose tags between sentences leave them as they were" {
  between = each("</span> ", " <b>", "</br>", "</i></b>", " <u></b> ", " <code></b>")
  expect listed("<p><i><b>Go <a>now</a>!{between}Wait here.</span>")
    == ["Go [1:<a>]now[1:</a>]!", "Wait here."]
}

test "what's kept is one code, however its tags are nested" {
  (html, expected) = each(
    ("<code>a</br>b</code> now", "[1/:<code>a</br>b</code>] now"),
    ("<code><b>a</code></b> now", "[1/:<code><b>a</code>][t2:</b>] now"),
    ("<b><code>a</b></code> now", "[t1:<b>][2/:<code>a</b>][t3:</code>] now"),
    ("<code>a. B <i>c</i> </p>", "[1/:<code>a. B <i>c</i>]"),
  )

  expect listed("<p>Type {html}") == ["Type {expected}"]
}

test "a loose link protects the number that it goes to and shows" {
  html = each(
    "Call <a href=tel:15><b>15</a></b> in 15 minutes",
    "<b><a href=tel:15>Call</b> 15</a> in 15 minutes",
    "<a href=tel:15>Go. Call</span> 15</a> in 15 minutes",
    "In 15 minutes call <a href=tel:15>15",
  )

  found = listed("<p>{html}").join(" ")
  expect found.contains("[c1:15]") and found.contains("n 15 minutes")
}

const advice: List<Text> = [
  "Do not ask, e.g. for a Ph.D. or cash.",
  "Call 0808 801 0503 or see GOV.UK now!",
  "“Is it free?”",
]

const inline_tags: List<Text> = [
  "<b>",
  "</b>",
  "<I>",
  "</i>",
  "<span class=a>",
  "</span>",
  "<a href=x>",
  "</a>",
  "</code>",
  "<my-tag>",
  "</my-tag>",
]

test "each sentence is wholly in one passage, wherever inline tags fall" (tags: List<(u8, u8)>) {
  var parts = advice.join(" ").char_list().map(c => "{c}")
  for (place, tag) in tags {
    parts[Int(place) % parts.size].add(picked(inline_tags, [tag]))
  }

  passages = Page.parse("<p>{parts.join("")}</p>").passages()
  for sentence in advice {
    expect passages.any(passage => passage.shown().contains(sentence))
  }
}

test "tags that pair with nothing change no passage's words or numbers" (tags: List<(u8, u8)>) {
  text = advice.join(" ") + " Ask Dr. Khan."
  unpaired: List<Text> = each(["<b>", "</i>", "</span>", "<a href=x>"], ["</b>", "<my-tag>"])
  var parts = text.char_list().map(c => "{c}")
  for (place, tag) in tags { parts[Int(place) % parts.size].add(picked(unpaired, [tag])) }
  passages = Page.parse("<p>{parts.join("")}</p>").passages()
  expect passages.map(passage => (passage.shown(), passage.own_words()))
    == Page.parse(text).passages().map(passage => (passage.shown(), passage.own_words()))
}
