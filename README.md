# Leaflets

Sends the sentences of HTML advice leaflets to translators as XLIFF 1.2, and turns the files that come back into translated pages, with a readiness report for each language. When a leaflet changes, only the changed sentences go out again, and their old translations leave the pages.

Build it with `stet release -o out/leaflets`, which needs Python 3.11 or later and a C compiler, and put out/ on your PATH. Keep that folder together, since it holds the Python that the program runs.

## Using it
Run it in a folder that has your leaflets, as UTF-8, in pages/.

```sh
mkdir pages
echo '<html lang="en"><meta charset="utf-8"><h1>Help</h1><p>Call 999.</p>' > pages/help.html
leaflets extract de

# A volunteer fills in each <target> of outgoing/de.xlf. This one does only the first.
sed '1,/<target>/s/<target>/<target>Hilfe/' outgoing/de.xlf > returned.xlf

leaflets build returned.xlf
cat reports/de.txt
```
```text
de: 0 of 1 page ready

NOT READY  help.html: 1 of 2 passages translated
  waiting: “Call 999.”
```

| Command | What it does |
|-|-|
| `leaflets extract [LANGUAGE...]` | Writes what's left to translate to outgoing/LANGUAGE.xlf. Naming a language adds it to the project, and naming none means all of them. |
| `leaflets build [RETURNED...]` | Takes in any returned files, and then writes site/LANGUAGE/ and reports/LANGUAGE.txt for every language. |

**Run both after editing a leaflet,** since the pages in site/ change only when you build. Back up translations/, which holds the volunteers' work.

The exit code is 1 if a passage was refused or a file couldn't be used, though the rest was done, and 2 if the command couldn't finish. A page that isn't ready isn't an error.

**For translators:** copy each `<bpt>`, `<ept>` and `<ph>` into the target exactly, wherever your grammar puts it. They stand for links, emphasis, phone numbers and addresses. If a passage should stay as it is, copy it and mark it as translated, which is `<target state="translated">`.

**For authors:** put `translate="no"` on names, and on phone numbers of only two digits, such as 15.

## What's proved
- The memory gives a translation only for the very passage that it was accepted for. A returned unit is accepted only if its source is among the current passages, and it changes no other passage's translation. Tidying a passage's spaces before it's compared is only tested.
- An accepted translation has exactly its source's codes for links, emphasis and phone numbers, and the same numbers and addresses are found in its text. Finding them, and that good translations are accepted, are only tested.
- A page whose passages all lack a translation, or came back as they were, is rebuilt byte for byte.
- The test of whether a page is ready passes just when each of its passages has such a translation. Writing the report from that is only tested.

## What's only tested or checked
Nothing is proved about the Python, which reads HTML and reads and writes XLIFF in a sandbox with no access to your files. These are tested:
- Finding a page's passages, collecting the current ones, and choosing those that go out.
- That links and emphasis still nest, and that a translated page keeps its structure, with a translator's words escaped.
- That withdrawn pages are removed, and that the memory survives crashes, a failing disk and two runs at once.

Saved translations are checked again whenever they're loaded, and the runtime doesn't let the program write to pages/.
