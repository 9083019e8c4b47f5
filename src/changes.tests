import ./helpers { passage }

fn changed(earlier: Str, today: Str) -> Text { described(passage(earlier), passage(today)) }

test changed {
  "You may work.", "You may not work."   => "added “not”"
  "Do not ever sign.", "Do sign."        => "removed “not ever”"
  "Keep old letters.", "Keep new forms." => "“old letters” is now “new forms”"
  "Get help", "Get HELP"                 => "“help” is now “HELP”"
  "No, go.", "No go!"                    => "removed “,”; “.” is now “!”"
  "Go,now", "Go, now"                    => "only the spacing, or what's protected"
}

test "a code is named if what it contains has changed, and not if it's only renumbered" {
  expect changed("Call [c1:999] or [c2:111].", "Call [c1:112] or [c2:111].") == "“999” is now “112”"
  expect changed("Call [c1:999] or [c2:111].", "Call [c1:111].") == "removed “999 or”"
  expect changed("Go [1:<a href=a>]here[1:</a>].", "Go [1:<a href=b>]here[1:</a>].")
    == "“<a href=a>” is now “<a href=b>”"
}
