import ./helpers { picked }
import ./outline
import ./tokens { HtmlParser }

fn listed(page: Str) -> List<Text> {
  nodes = outline.outline(HtmlParser.tokens(page))
  sentences(nodes).map(range => {
    copy page[nodes[range.first].token.span.start..nodes[range.end - 1].token.span.end]
  })
}

test "blocks are cut into sentences" {
  expect listed("<h1> Help </h1><p>Are you safe? Call 999.<br>\n“Say why.” (It's free.)<p>")
    == ["Help", "Are you safe?", "Call 999.", "“Say why.”", "(It's free.)"]

  expect listed("See <a>gov.uk</a>. <b>Then</b> wait.")
    == ["See <a>gov.uk</a>.", "<b>Then</b> wait."]
}

test "abbreviations and numbered steps don't end a sentence" {
  sentence = each(
    "Ask Dr. Khan or J. Smith.",
    "Bring ID, e.g. Home Office letters.",
    "12. Sign the form.",
    "Open at 9 a.m. Monday to Friday.",
    "Say “stop!” and leave.",
    "Flat 2<br>High Street",
  )

  expect listed(sentence) == [sentence]
}

test "a pair of tags is never cut in two" {
  expect listed("Read <a>this. It helps</a> a lot.") == ["Read <a>this. It helps</a> a lot."]
  expect listed("<span><b>Stop. Wait.</b> Then go.</span>") == ["Stop.", "Wait.", "Then go."]
}

test "an icon in a link doesn't cut its sentence" {
  sentence = "Do not <a href=x>sign <svg><path d='M0'/></svg></a> the form."
  expect listed(sentence) == [sentence]
}

const in_a_line: List<Text> = [
  " ",
  "not",
  "<b>now</b>",
  "<img alt=Map>",
  "<svg/>",
  "<svg> <g><path d='M0'></path></g> <style>a</style></svg>",
  "<a href=x>sign<svg><use href='#a'/></svg></a>",
  "<picture><source srcset=a><img src=b></picture>",
  "<st1:place>Leeds</st1:place>",
  "<legal-term>bail</legal-term>",
  "<output>5</output>",
  "<meter></meter>",
]

test "a sentence stays whole, whatever is shown in its line" (parts: List<u8>) {
  sentence = "Do {picked(in_a_line, parts)} it."
  expect listed("<p>Wait. {sentence} Go.") == ["Wait.", sentence, "Go."]
}

test "an icon beside a sentence isn't part of it, and a drawing's words are sentences" {
  expect listed("<svg><path/></svg> Wait. <svg/> Go.<o:p></o:p>") == ["Wait.", "Go."]
  expect listed("<svg><title>Map</title><path/><text>Exit</text></svg>") == ["Map", "Exit"]
}
