// `with_project` runs the real main, with the real Python, on a simulated machine. Each command has
// its tests in a file of its own.
import server/scenarios { run_command, write_file }
import ./scenes { expect_stop, text_of }

pub const help_page = """
  <!doctype html>
  <html lang="en"><meta charset="utf-8">
  <h1>Help</h1>
  <p>It's <b>free</b>. Call 0808 801 0503.</p>
  """

pub fn with_project(scene: fn()) {
  scenarios.run(main, autostart: false, files: [("pages/help.html", help_page)], scene)
}

test "mistakes in a command are explained" with scenarios {
  with_project(() => {
    expect_stop("extract ../de", "../de isn't a language tag, such as ar or pt-br")
    expect_stop("extract", "there are no languages yet, so name one, as in: leaflets extract ar")
  })
}

test "a folder with no pages isn't a project" with scenarios {
  scenarios.run(main, autostart: false, () => {
    expect_stop("extract de", "there's no folder named pages here")
  })
}

test "a damaged memory is left as it is" with scenarios {
  with_project(() => {
    write_file("translations/de.json", "[")
    result = run_command("extract de")
    expect result.exit_code == 2 and result.stderr.contains("translations/de.json is damaged")
    expect text_of("translations/de.json") == "["
  })
}
