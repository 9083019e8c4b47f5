// Compares the whole program with a plain model, as edits, returns and prunes come in any order.
import server/scenarios { read_file, run_command, write_file }
import ./main { with_project }
import ./scenes { text_of }
import ./volunteer { Effort, filled_in }

// These differ as little as a leaflet's edits may: by a word, a digit or a link's address.
table Advice | html: Str {
  call       | "Go and call 999."
  never_call | "Go and never call 999."
  call_other | "Go and call 111."
  link       | "Go <a href=a>here</a>."
  link_moved | "Go <a href=b>here</a>."
}

type Step =
  | rewrite(is_first: Bool, Advice)
  | send_out  // A volunteer takes a copy of the outgoing file.
  | send_back(which: u8, Effort)  // Any copy may come back, however old, and more than once.
  | send_drafts_back(which: u8, are_confirmed: Bool)  // Or else an editor has dropped their states.
  | prune

type Steps = List<Step> where it.size <= 10

// What the program should remember, as the word that each sentence's translation starts with.
type Model {
  leaflet: List<Advice>,
  verbs: Map<Advice, Text> = Map(),
  ever_used: Set<(Advice, Text)> = Set(),
  superseded: Set<(Advice, Text)> = Set(),
  cleared: Set<(Advice, Text)> = Set(),
}

fn Model.take_in(edit self, advice: Advice, verb: Text) {
  if @superseded.has((advice, verb)) { return }
  if @verbs.get(advice) is some(earlier) and earlier != verb {
    if @cleared.has((advice, verb)) { return }
    @superseded.add((advice, earlier))
  }

  @verbs[advice] = verb
  @ever_used.add((advice, verb))
}

fn Model.source(self) -> Text {
  `<html lang="en">` + @leaflet.map(advice => "<p>{advice.html}").join("")
}

fn Model.waiting(self) -> List<Advice> { @leaflet.filter(advice => not @verbs.has(advice)) }

// The verb of each waiting sentence's draft, which is from its twin with another number or link.
fn Model.drafts(self) -> List<(Advice, Text)> {
  @waiting().filter_map(advice => {
    twin: Advice = match advice {
      :call => :call_other
      :call_other => :call
      :link => :link_moved
      :link_moved => :link
      :never_call => return none
    }

    verb = try @verbs.get(twin)
    if verb == "Go" { none } else { (advice, copy verb) }
  })
}

fn Model.built(self) -> Text {
  if @leaflet.all(advice => (@verbs.get(advice) else "Go") == "Go") { return @source() }
  `<html lang="de">`
    + @leaflet
      .map(advice => {
        verb =
          @verbs.get(advice) else return "<p><span lang=\"en\" dir=\"ltr\">{advice.html}</span>"
        "<p>{advice.html.replace("Go", verb)}"
      })
      .join("")
}

fn expect_agreement(steps: [Step]) {
  var model = Model { leaflet: [:call, :link] }, copies = List<(Text, Model)>()
  write_file("pages/help.html", model.source())
  for at, step in [Step.send_out] + steps {
    var command = "build", is_any_refused = false
    match step {
      :rewrite(is_first, advice) => {
        model.leaflet[if is_first { 0 } else { 1 }] = advice
        write_file("pages/help.html", model.source())
      }
      :send_out => {
        expect run_command("extract de fr").exit_code == 0
        document = read_file("outgoing/de.xlf") else ""
        expect document.count("<trans-unit ") == Set.of(model.waiting()).size
        if not document.is_empty() { copies.push((document, model)) }
      }
      :send_back(which, effort) => {
        (document, sent) = copies[Int(which) % copies.size]
        verb = if effort is :confirmed_copy { "Go" } else { "Geh{at}" }
        write_file("back.xlf", filled_in(document, effort, verb))
        command = "build back.xlf"
        for advice in sent.waiting() {
          if effort is :unconfirmed_copy { continue }
          is_refused = effort is :wrong_codes or not model.leaflet.has(advice)
          if is_refused { is_any_refused = true } else { model.take_in(advice, verb) }
        }
      }
      :send_drafts_back(which, are_confirmed) => {
        (document, sent) = copies[Int(which) % copies.size]
        state = if are_confirmed { `state="translated"` } else { "" }
        write_file("back.xlf", document.replace(`state="needs-review-translation"`, state))
        command = "build back.xlf"
        for (advice, verb) in sent.drafts() {
          was_confirmed_since =
            model.ever_used.has((advice, verb)) and not sent.ever_used.has((advice, verb))
          if not model.leaflet.has(advice) {
            is_any_refused = true
          } else if are_confirmed or was_confirmed_since {
            model.take_in(advice, verb)
          }
        }
      }
      :prune => {
        count = model.verbs.count((advice, _) => not model.leaflet.has(advice))
        for advice, verb in model.verbs {
          if not model.leaflet.has(advice) { model.cleared.add((advice, verb)) }
        }

        model.verbs.retain((advice, _) => model.leaflet.has(advice))
        expect run_command("prune").stdout
          .starts_with(if count == 0 { "de: nothing" } else { "de: {count} outdated" })
      }
    }

    expect run_command(command).exit_code == if is_any_refused { 1 } else { 0 }
    expect text_of("site/de/help.html") == model.built()
    expect text_of("reports/de.txt").contains("\nREADY") == model.waiting().is_empty()
    expect text_of("site/fr/help.html") == model.source()
    expect text_of("reports/fr.txt").starts_with("fr: 0 of 1 page ready")
  }
}

test "edits and returns in any order agree with a plain model" (steps: Steps) with scenarios {
  with_project(() => expect_agreement(steps))
}

test "a translation leaves with its wording, outlasts bad returns, and comes back with it"
    with scenarios {
  with_project(() => expect_agreement([
    :send_back(0, :translated),
    :rewrite(each(true, false), each(Advice.never_call, :call_other, :link_moved)),
    :send_out,
    :send_back(0, :translated),
    :send_back(1, :confirmed_copy),
    :rewrite(true, :call),
    :rewrite(false, :link),
    :send_back(0, :wrong_codes),
    :send_back(0, :unconfirmed_copy),
  ]))
}

test "a draft reaches the page when it's confirmed, and doesn't undo its correction"
    with scenarios {
  with_project(() => expect_agreement([
    :send_back(0, :translated),
    :rewrite(true, each(Advice.call_other, :link_moved)),
    :send_out,
    :send_back(0, :translated),
    :send_drafts_back(1, false),
    :send_drafts_back(1, true),
    :send_back(1, :translated),
    :send_drafts_back(1, each(false, true)),
  ]))
}

test "a cleared translation returns only by its file, or by a draft that's confirmed"
    with scenarios {
  with_project(() => expect_agreement([
    :send_back(0, :translated),
    :rewrite(true, :call_other),
    :send_out,
    :send_drafts_back(1, true),
    :prune,
    :rewrite(true, :call),
    :send_out,
    :send_drafts_back(2, false),
    each(Step.send_back(0, :translated), :send_back(2, :translated), :send_drafts_back(2, true)),
    :prune,
    :rewrite(true, :call_other),
    :send_drafts_back(1, false),
  ]))
}

test "a cleared translation comes back only while there's no other in use" with scenarios {
  with_project(() => expect_agreement([
    :send_back(0, :confirmed_copy),
    :rewrite(true, :never_call),
    :prune,
    :rewrite(true, :call),
    :send_back(0, :translated),
    :send_back(0, :confirmed_copy),
    :rewrite(true, :never_call),
    each(Step.prune, :send_out),
    :rewrite(true, :call),
    :send_back(0, :confirmed_copy),
  ]))
}
