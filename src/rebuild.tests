import ./helpers { damaged_html, picked, remembering, sound_html, translate_all }
import ./passages { Piece }
import ./tokens { HtmlParser }

fn whole_page(html: Str, language: Language, pairs: [(Text, Text)]) -> Text {
  memory = remembering(pairs)
  expect memory.accepted.size == pairs.size
  rebuild(Page.parse(html), memory, language)
}

const head = "<html><meta charset=UTF-8>"

fn body(html: Str, pairs: [(Text, Text)], language: Language = "de") -> Text {
  whole_page(head + html, language, pairs).cut_text("UTF-8>").1 else panic("the head is missing")
}

// Rebuilds the page with every passage translated, by changing each run of its words.
fn reworded(page: Page, language: Language, change: fn(Str) -> Text) -> Text {
  var memory = Memory.new()
  translate_all(edit memory, page, source => {
    Passage.of(source.pieces.map(piece => {
      if piece is :words(text) { Piece.words(change(text)) } else { piece }
    }))
  })

  rebuild(page, memory, language)
}

test "only the passages change" {
  expect body(
    "<UL class=a>\r\n <li>Wait.  Call 999\r\n or <A\nhref=x>ask</A>.<li><b>Wait.</b></UL>",
    [
      ("Wait.", "Warte."),
      ("Call [c1:999] or [1:<A href=x>]ask[1:</A>].", "[1:<A href=x>]Frag[1:</A>] bei [c1:999]."),
    ],
  ) == "<UL class=a>\r\n <li>Warte.  <A\nhref=x>Frag</A> bei 999.<li><b>Warte.</b></UL>"
}

test "a translated attribute moves with its tag" {
  expect body("<p title='Map'>See <img alt=Map src=a> now", [
    ("Map", "Karte"),
    ("See [1/:<img alt=Map src=a>] now", "[1/:<img alt=Map src=a>] ansehen"),
  ]) == `<p title="Karte"><img alt="Karte" src=a> ansehen`
}

test "a picture moves whole, and its description is translated" {
  picture = "<picture><source srcset=a><img alt=Map></picture>"
  expect body("See {picture} now", [
    ("Map", "Karte"),
    ("See [1/:{picture}] now", "[1/:{picture}] ansehen"),
  ]) == `<picture><source srcset=a><img alt="Karte"></picture> ansehen`
}

test "a translator's words can't become markup" {
  escaped = "&quot;&gt;&lt;script&gt;a &amp;amp; b"
  expect body("<p title=Hi>Hi", [("Hi", `"><script>a &amp; b`)])
    == "<p title=\"{escaped}\">{escaped}"
}

test "a page says which language it's in" {
  pairs: List<(Text, Text)> = [("Help", "مساعدة")]
  expect whole_page("\u{feff}<HTML LANG=en-GB><p dir=ltr lang=EN>Help<p lang=fr>", "ar", pairs)
    == "\u{feff}" + `<HTML dir="rtl" lang="ar"><p dir="rtl" lang="ar">مساعدة<p lang=fr>`

  expect whole_page("<!doctype html>\nHelp", "de", [("Help", "Hilfe")])
    == "<!doctype html>\n<html lang=\"de\">Hilfe"

  expect whole_page("<html lang=ar dir=rtl>مساعدة", "en", [("مساعدة", "Help")])
    == `<html lang="en" dir="ltr">Help`
}

test "a page that isn't declared as UTF-8 gets no bytes that it could garble" {
  expect whole_page("<html><meta charset=latin1>For", "de", [("For", "Für")]).ends_with("F&#252;r")
  declared = `<html><meta http-equiv=Content-Type content="text/html; charset=utf-8">For`
  expect whole_page(declared, "de", [("For", "Für")]).ends_with("Für")
}

test "a passage with no translation shows today's source, marked as such" {
  expect body("<title>Help</title><p>Wait. Pay &pound;6.", [("Wait.", "Warte.")])
    == `<title>Help</title><p>Warte. <span lang="en" dir="ltr">Pay &pound;6.</span>`

  expect body("<p>Wait.<p>UNHCR<p>999", [("Wait.", "Warte."), ("UNHCR", "UNHCR")])
    == "<p>Warte.<p>UNHCR<p>999"
}

test "a stray tag doesn't end the marks of a passage that has no translation" {
  expect body("Wait. Do not</span> pay.", [("Wait.", "Warte.")])
    == `Warte. <bdi lang="en" dir="ltr">Do not</span> pay.</bdi>`

  expect body("<i><b>Wait. Ring</i> 0808 801.", [("Wait.", "انتظر.")], "ar")
    .ends_with(`<span lang="en" dir="ltr">Ring</i> &#x2066;0808 801&#x2069;.</span>`)
}

test "phone numbers read from left to right in a right-to-left page" {
  expect body(
    "<title>Ring 116 123</title><p>Call <b>0808</b> 801 now<td>020 7946",
    [("Call [1:<b>][c1:0808][1:</b>][c2: 801] now", "اتصل [1:<b>][c1:0808][1:</b>][c2: 801] الآن")],
    "ar",
  )
    == "<title>Ring &#x2066;116 123&#x2069;</title>"
      + "<p>اتصل &#x2066;<b>0808</b> 801&#x2069; الآن<td><bdi>020 7946</bdi>"
}

test "a short number in its link reads from left to right" {
  expect body("<a href=tel:3919>Call 39 19</a>", [("Call [c1:39 19]", "اتصل [c1:39 19]")], "ar")
    == "<a href=tel:3919>اتصل &#x2066;39 19&#x2069;</a>"
}

test "a phone number that's a whole attribute reads from left to right" {
  expect body("<p>Call<p><input type=button value='0808 801'>", [("Call", "اتصل")], "ar")
    == `<p>اتصل<p><input type=button value="&#x2066;0808 801&#x2069;">`
}

test "a phone number is isolated wherever a right-to-left page shows it" {
  place = each(
    "<td MODE>TEXT",
    "<title MODE>TEXT</title>",
    "<option MODE>TEXT",
    "<svg><text MODE>TEXT",
    "<p MODE title='TEXT'>",
    "<img MODE alt='TEXT'>",
    "Type <input MODE placeholder='TEXT'> here",
    "<input MODE type=button value='TEXT'>",
  )

  html = place
    .replace("MODE", each("", "translate=no"))
    .replace("TEXT", each("0808 801", "Ring 0808 801"))
  built = body("<p>Call<p>{html}", [("Call", "اتصل")], "ar").replace("Ring ", "")
  expect ["&#x2066;0808 801&#x2069;", "<bdi>0808 801</bdi>", `dir="ltr">0808 801</span>`].any(
    isolated => built.contains(isolated)
  )
}

test "right-to-left words don't reverse a phone number in a left-to-right page" {
  word = each("اتصل", "\u{200f}", "\u{2067}")
  expect body("Call 0808 801", [("Call [c1:0808 801]", "Migrant Helpline {word} [c1:0808 801]")])
    == "Migrant Helpline {word} &#x2066;0808 801&#x2069;"
}

// Translates the page's one sentence, by putting Arabic in place of "Call" and "now".
fn in_arabic(html: Str) -> Text {
  page = Page.parse(head + html)
  built = reworded(page, "ar", text => text.replace("Call", "اتصل").replace("now", "الآن"))
  built.cut_text("UTF-8>").1 else panic("the head is missing")
}

test "a number is isolated whole, with the tags and the Latin letters that are part of it" {
  number = each(
    "<b>0808</b> <b>801</b> <b>0503</b>",
    "0808<span> </span>801 0503",
    "<bdi>0808</bdi> <span dir=ltr>801 0503</span>",
    "I-589",
    "EX160",
    "1-800-RED-CROSS",
  )

  expect in_arabic("Call {number} now.") == "اتصل &#x2066;{number}&#x2069; الآن."
}

test "only the Latin letters that touch a number are isolated with it" {
  expect in_arabic("Call Aid EX160 or I-589, now.")
    == "اتصل Aid &#x2066;EX160&#x2069; or &#x2066;I-589&#x2069;, الآن."
  expect body("Call 999", [("Call [c1:999]", "اتصل بِ[c1:999]-الآن")], "ar")
    == "اتصل بِ&#x2066;999&#x2069;-الآن"
}

test "an element in a sentence turns right-to-left only if its words do" {
  expect in_arabic("<i dir=ltr>Call</i> <bdo dir=ltr>15</bdo>.")
    == `<i dir="rtl">اتصل</i> <bdo dir=ltr>15</bdo>.`
}

test "each line of a kept element is isolated" {
  expect in_arabic("Call <i translate=no>Aid<br>0808 801</i>.")
    == "اتصل &#x2066;<i translate=no>Aid&#x2069;<br>&#x2066;0808 801</i>&#x2069;."
}

test "kept text with right-to-left words keeps the leaflet's direction" {
  expect in_arabic("Call<p translate=no>0808 801 مكتب")
    == `اتصل<p translate=no><span lang="en" dir="ltr">0808 801 مكتب</span>`
}

test "names that a translation shares with its source don't decide the page's direction" {
  source = "Ask Migrant Help or Citizens Advice."
  (target, is_right_to_left) = each(
    ("اسأل Migrant Help أو Citizens Advice.", true),
    ("اسأل MIGRANT HELP وCitizens Advice.", true),
    ("Fragen Sie Migrant Help oder Citizens Advice nach لجوء.", false),
    ("Migrant Help, Citizens Advice.", false),
  )

  expect whole_page(source, "ar", [(source, target)]).contains(`dir="rtl"`) == is_right_to_left
}

test "no words that are kept from the source change a page's direction" (kept: List<u8>) {
  names = picked([" Migrant", " Help", " Café", " o'clock", " مكتب", " دمشق", " עזרה", ","], kept)
  (word, is_right_to_left) = each(("اسأل", true), ("Frag", false))
  built = whole_page("Ask{names}", "ku", [("Ask{names}", "{word}{names}")])
  expect built.contains(`dir="rtl"`) == is_right_to_left
}

test "shared words decide the direction if there are no others" {
  expect whole_page("اطلب المساعدة", "fa", [("اطلب المساعدة", "المساعدة!")]).contains(`dir="rtl"`)
}

fn page_of(parts: [u8]) -> Page { Page.parse(sound_html(parts)) }

test "every passage may come back untranslated, and then the page is the same" (parts: List<u8>) {
  page = page_of(parts)
  expect reworded(page, "ar", text => copy text) == page.html
}

// Lists the tags and the characters that a browser would find, without the spaces.
fn structure(html: Str) -> Text {
  HtmlParser.tokens(html)
    .map(token => match token.kind {
      :word => token.text
      :space => ""
      else => "<{token.kind} {token.text} {token.attributes.map(each => (each.name, each.value))}>"
    })
    .join("")
}

test "a translation changes the words and nothing else" (parts: List<u8>) {
  page = page_of(parts)
  rebuilt = reworded(page, "da", text => text.replace("o", "ø").replace("m", "µ"))
  unlabeled = rebuilt.replace(`<html lang="da">`, "")
  expect structure(unlabeled).replace("ø", "o").replace("µ", "m") == structure(page.html)
}

test "a damaged page can be rebuilt with any of its passages translated" (
  parts: List<u8>,
  skipped: u8,
) {
  html = damaged_html(parts)

  // It's reported as unreadable, which main.tests tries.
  page = Page.parse(html) catch _ { return }

  var memory = Memory.new()
  for at, source in page.passages() {
    target = Passage.of(source.pieces + [:words(" مساعدة")])
    if at % 4 != Int(skipped) % 5 { expect memory.offer(source, target) is none }
  }

  expect (rebuild(page, memory, "ar") == html) == memory.accepted.is_empty()
}
