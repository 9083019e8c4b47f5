import random
import ./helpers { passage, plain_quality }

fn matched(earlier: Str, today: Str) -> Int? {
  Wordings.of([passage(earlier)]).closest(passage(today))?.quality
}

test matched {
  "You may work.", "You may not work."        => 75
  "Keep all your old letters.", "Keep all your new forms." => 60
  "The office is open on Monday mornings.", "The office is shut on Friday evenings." => none
  "Go now please", "Go now"                   => 66
  "a b c d e", "e d c b a"                    => none
  "Get help", "Get [1:<b>]HELP[1:</b>]!"      => 99
  "It's unsafe", "It s [1:<b>]un[1:</b>]safe" => 99
  "Call [c1:999]", "Call[1/:<img>]"           => 99
  "Call [c1:999]", "Call ph"                  => none
  "Go to room 12", "Go to room 13"            => 75
  "Le café", "LE CAFE\u{301}"                 => 99
  "Le cafe", "Le cafe\u{301}"                 => none
  "यह किताब है", "यह कातिब है"                  => 66
  "…", "Go"                                   => none
}

test "a wording of more than 1,000 words matches nothing" {
  (earlier, today) = each((1000, 1000), (1001, 1000), (1000, 1001))
  expect (matched("go ".repeat(earlier), "go ".repeat(today)) is none) == (earlier != today)
}

fn any_word(edit rng: random.Rng) -> Text { "w{rng.below(4)}" }

fn reworded(words: [Text], edit rng: random.Rng) -> List<Text> {
  var changed: List<Text> = [any_word(edit rng)]
  odds = 3 + rng.below(12)
  for word in words {
    match rng.below(odds) {
      0 => {}
      1 => changed.push(any_word(edit rng))
      2 => changed.extend([word, any_word(edit rng)])
      else => changed.push(word)
    }
  }

  changed
}

test "the closest wording is the one that a plain search finds" (seed: u64) {
  var rng = random.new(seed)
  for size in [2, 5, 12, 62, 64, 130] {
    original = List.filled_by(size, _ => any_word(edit rng))
    earlier = List.filled_by(5, _ => reworded(original, edit rng))
    today = reworded(original, edit rng)

    var expected: Match? = none
    for position, words in earlier {
      found = plain_quality(words, today)
      if found >= (expected?.quality else 60) { expected = Match { position, quality: found } }
    }

    wordings = Wordings.of(earlier.map(words => passage(words.join(" "))))
    expect wordings.closest(passage(today.join(" "))) == expected
  }
}
