# Leaflets

Leaflets is a command for a refugee assistance group whose advice leaflets change faster than its volunteers can translate them. It keeps an outdated translation from passing as current advice.

Whoever looks after the leaflets runs it. It cuts their HTML into *passages*, which are mostly single sentences, and writes those to an XLIFF 1.2 file, a format that translators' editors can open. It turns the files that come back into translated pages, and writes a report that says which pages are READY. When a leaflet changes, only the changed passages go out again, and their old translations leave the pages.

Build it with `stet release -o out/leaflets`, which needs Python 3.11 or later and a C compiler, and put out/ on your PATH. Keep that folder together, since it holds the Python that the program runs.

## An example
Run these commands in an empty folder. They write a leaflet, and send it out for translation into German.

```sh
mkdir pages
echo '<html lang="en"><meta charset="utf-8"><p>You may work. Call 999.</p>' > pages/help.html
leaflets extract de
```
```text
de: 2 passages to translate in outgoing/de.xlf
```

A volunteer fills in each `<target>` of that file, and sends it back. Here `sed` plays the volunteer. Building with the returned file gives a READY page.

```sh
sed -e '/<target>/d' -e '/<source>/{p; s/source>/target>/g;}' \
    -e 's/You may work/Sie dürfen arbeiten/' -e 's/Call/Wählen Sie/' outgoing/de.xlf > returned.xlf
leaflets build returned.xlf
cat reports/de.txt site/de/help.html
```
```text
returned.xlf: 2 accepted, 0 refused, 0 unfinished
de: 1 of 1 page ready
de: 1 of 1 page ready

READY      help.html: 2 of 2 passages translated
<html lang="de"><meta charset="utf-8"><p>Sie dürfen arbeiten. Wählen Sie 999.</p>
```

Now the advice changes. The next build takes the old translation off the page, and shows today's English until there's a new one. Only that sentence goes out again, with its old translation as a suggestion.

```sh
echo '<html lang="en"><meta charset="utf-8"><p>You may not work. Call 999.</p>' > pages/help.html
leaflets extract
leaflets build
cat reports/de.txt site/de/help.html
```
```text
de: 1 passage to translate in outgoing/de.xlf (1 suggested, 0 drafted)
de: 0 of 1 page ready
de: 0 of 1 page ready

NOT READY  help.html: 1 of 2 passages translated
  waiting: “You may not work.”

Outdated, and not used: 1 translation
<html lang="de"><meta charset="utf-8"><p><span lang="en" dir="ltr">You may not work.</span> Wählen Sie 999.</p>
```

## Using it
Run it in a folder that has your leaflets, as UTF-8, in pages/.

| Command | What it does |
|-|-|
| `leaflets extract [LANGUAGE...]` | Writes what's left to translate to outgoing/LANGUAGE.xlf, and counts its suggestions and drafts. Naming a language adds it to the project, and naming none means all of them. |
| `leaflets build [--restore] [RETURNED...]` | Takes in any returned files, and then writes site/LANGUAGE/ and reports/LANGUAGE.txt for every language. |
| `leaflets prune [LANGUAGE...]` | Clears the outdated translations, whose wording no leaflet has today, and counts them. Naming no language means all of them. |

**Run `extract` and `build` after editing a leaflet,** since the pages in site/ change only when you build. Back up translations/, which holds the volunteers' work.

**To withdraw a page or a form,** remove it from pages/ and build. Each file in site/LANGUAGE/ that has no original in pages/, even a handmade one, is moved to withdrawn/LANGUAGE/, and the build names it. So is the page of a leaflet that can't be read, or whose folder can't. A link to a folder can't be read, so keep the folder itself in pages/. Names that start with a dot are left alone.

**To correct a translation,** edit its returned file and build with it again. The wording that it replaces is then *superseded* for that passage and language. If that comes back, it's counted and changes nothing. `build --restore FILE...` accepts it again, and supersedes the one that was in use.

**To stop withdrawn advice from being suggested,** run `prune`. It prints a line for each language, such as `de: 2 outdated translations cleared` or `de: nothing to clear`.
- A cleared translation gives no suggestion or draft, and reports don't count it. If a leaflet says its wording again, that goes out like any new passage. It can be translated afresh, or from the file that brought its translation before. While a different translation is in use, the cleared one is counted as superseded, and only `--restore` brings it back.
- outgoing/, site/ and reports/ catch up at the next `extract` or `build`.
- What was superseded stays so, and a suggestion that a volunteer already has still needs confirming. For that, the cleared words stay in translations/, in a list of their own.
- It clears nothing, says why and exits with 2 if a named language isn't the project's, a folder or a leaflet can't be read, a leaflet has an unclosed `translate="no"` element, the file of any language to be pruned is damaged or can't be read, or there are no leaflets or no languages.

The exit code of `extract` and `build` is 1 if a passage was refused, a file or a folder couldn't be used or a `translate="no"` element wasn't closed, though the rest was done. Any command that couldn't finish exits with 2. A page that's waiting for translations isn't an error.

**For translators:** copy each `<bpt>`, `<ept>` and `<ph>` into the target exactly, wherever your grammar puts it. These are the passage's *codes*, and they stand for links, emphasis, phone numbers and addresses. Keep those whose id starts with `t` in their order, since they're tags that the leaflet doesn't nest properly. If a passage should stay as it is, copy it and mark it as translated, which is `<target state="translated">`.

**Using suggestions:** if a passage matches wording that was translated before, by 60% of its words or more, its `<alt-trans>` has that wording and its translation. A note says what has changed, which may be as small as a "not".
1. Copy the suggestion into the unit's own `<target>`, which is its first. Nothing inside `<alt-trans>` is ever taken in.
2. Mend it to say what today's `<source>` does, with the codes from that source. If only a number, a link or another code changed, the target already has a *draft* with today's, marked `state="needs-review-translation"`, so just check it.
3. Confirm it in your editor, or write `<target state="translated">`. `final` and `signed-off` count too.

A draft that keeps its state is unfinished, even if you edit it. A suggestion or a draft that comes back with no state, and with nothing changed but its codes, its spacing, invisible characters or how its accents are encoded, is counted as *unconfirmed*. That isn't an error, but it isn't used, and a passage that still has no translation goes out again.

**For authors:** most phone numbers and addresses are protected for you. So is any that a `tel:`, `sms:` or `mailto:` link both goes to and shows in its words, which don't include a `title` or an `alt`. Put `translate="no"` on names, and on these if no such link protects them:
- Short numbers, such as `15` or `39 19`.
- Numbers with letters, long dashes or a space after the plus, such as `1-800-RED-CROSS` or `+ 44 20 7946 0000`.
- Addresses with an apostrophe or other unusual punctuation, or with letters that aren't Latin.
- An address that touches a word or a footnote's number, with only a tag between them.

Close each `translate="no"` element, unless HTML lets you omit its end tag, as with `</li>` and `</p>`. If one runs on to the end of what's around it, or of the file, or is a heading that only the next heading ends, each command names it and its page is NOT READY. An element that takes its parent's end tag can't be noticed, as in `<div><div translate="no">…</div>`.

## Limits
**A READY page can still give wrong advice.** The program doesn't check what a translation means, so have someone read it.
- Short numbers aren't protected, so "14 days" can come back as "40 Tagen". Nor are the other kinds that are listed for authors above, unless they have a link or a mark.
- Two numbers can change places, as in "Call 999 for police or 111 for a doctor."
- What touches a number can be changed, so form I-589 can come back as N-589, `566#` as `566`, and `*3450` as `#3450`.
- A short or unusual web address, such as zh.ch or Refugee.Help, can be changed, even in a link that goes to it.
- A number or an address that only its link would protect can be lengthened if it's also marked `translate="no"`, as from 15 to 15-18.
- English can pass for a translation, if a copy differs from its source by as little as a no-break space, or a suggestion's old `<source>` is pasted as the target.
- A pasted suggestion with no state counts as a new translation once any of its words or punctuation is changed, even to a character that looks like it, such as a ligature.
- A unit that's marked `approved="no"` is published if its target has no state.
- Some sentences are cut in two. Each part is translated alone, and keeps its translation when the other changes. That happens in `<b>Dr</b>. Khan`, after an unlisted abbreviation as in "Govt. Office", at a new line in `<pre>`, and at the few other things that NOTES.md lists.
- Leaflets in different languages share translations, so an English "Gift" and a German "Gift" (poison) get the same one.
- Some source wording never goes out: what follows a `<kbd>` or a `<code>` whose end tag was forgotten, words that look like an address such as "STOP.NOW", a word that only a tag divides from an address, and attributes such as `srcdoc` and `aria-description`. An empty file is READY too.
- A report describes the last build, so it still says READY after an edit, and after `extract`.
- If one language's folder in site/ is a link to another's, the later language overwrites the earlier one's pages, whose report may still say READY.

**A right-to-left page can show a number out of order,** even if it's READY.
- That can happen to any number or address that isn't protected.
- It happens to a protected one if only part of it is in an element with a direction of its own, and that element has right-to-left words or isn't wholly in the sentence, as in `<bdi>اتصل 0808</bdi> 801`. Style sheets aren't read, so one that sets a direction can do the same.
- What a space, a slash, a picture or an empty `translate="no"` element divides from a number isn't held to it, so "N 244" shows as "244 N". Put `translate="no"` around the whole.
- Each leaflet is taken to be in one language. A paragraph that's marked with another language or direction may keep those marks after it's translated.
- A sentence that stays in the source language is marked by an element around it. A misnested element that starts or ends in another sentence can end that mark early, or be ended by it.

**Work can be lost, or withdrawn advice left in place.**
- One language's damaged file in translations/ stops a build, so a withdrawn leaflet can stay in the other languages' sites.
- `prune` trusts a leaflet that's empty or cut short, or has an unclosed `<code>`, script or comment, and clears the translations of what's missing. Only a returned file brings them back.
- A backup such as translations/de-backup.json is taken for a language, so it's pruned and published. Keep backups elsewhere.
- `extract` renames an outgoing file that was edited. If the very same file is set aside twice, any work since done in the first copy is overwritten.

**A good translation can be turned away.**
- "3.3.2026" is refused for "3 March 2026", since it reads as a new number. The French "réfugié.es" is refused as a new address.
- A target with no state that repeats a cleared translation of similar wording is unconfirmed, even if it was never suggested, and no note tells the volunteer why. Mark it as translated.
- Wording that was superseded before a prune still needs `--restore`, even if it's typed afresh and marked as translated.

**A command can be slow, or hang.**
- Wording of more than 1,000 words is too slow to compare, so it gets no suggestion or draft, and isn't suggested. In looking for unconfirmed targets, it's taken to match any wording whose length allows that.
- `extract` is slow if thousands of sentences differ only in their codes, are all translated in different words, and give only drafts that would be refused. That takes about 40 seconds for 20,000 of them and 2,000 changes.
- Runs in one folder take turns, so piping one into another can leave both waiting in silence.

## What's proved, and what's only tested
What's *proved* has been checked by Stet's compiler for every input. What's *only tested* has been tried on examples, many of them generated. To repeat both, run `stet prove --thorough` and `stet test --thorough --scripts`.

The proofs start from the words and tags that Python finds in a page. They cover what the program decides, provided that it doesn't stop with an internal error. So every promise below also relies on these jobs, which are only tested:
- Reading HTML, and reading and writing XLIFF. Python does those, in a sandbox with no access to your files.
- Finding the leaflets, and noticing an unclosed element, or a leaflet or a folder that can't be read.
- Reading and writing the right files, and printing the right counts of units and translations.
- Doing all of a command's work, such as taking in every returned unit and saving what was accepted.
- Surviving a crash, a failing disk or two runs at once.

### An outdated translation is never used
It's proved that a passage has all the words and tags of its sentence, so any change but one of spacing makes it a different passage. A translation is only ever looked up for the very passage that it was accepted for. A returned one is accepted only if its source is in the list of today's passages.

Making that list for a build is only tested, and so is where a sentence begins and ends.

### Links and phone numbers come back exactly
It's proved that an accepted translation has exactly its source's codes, and that the program finds the same numbers and addresses in both. They may be in a new order, but no two pairs of tags overlap, and stray or misnested tags keep their order. Each code of a translated sentence reaches the built page.

Recognizing a number or an address is only tested. So is refusing a link or emphasis that was emptied, a code that moved into or out of one, or words that lengthen or divide a number or an address that only its link protects.

### Untranslated passages rebuild the original page
It's proved that a page is rebuilt byte for byte if each of its passages has no translation, or has a copy of itself as one. Such a copy of a current passage is accepted if it's marked as translated, unless it counts as superseded and there's no `--restore`.

Accepting the copy is only tested for a passage whose suggestion repeated a translation that it once had. Choosing what goes out, and accepting a good translation that has new words, are only tested too.

### READY means that every passage is translated
It's proved that a report calls a page READY just when each of its passages has a translation, and no unclosed element was found in it. No other line of a report starts with READY. The old report is removed before the pages are built, and the new one is made afterward, from the same leaflets and translations.

It's also proved that every word is in a passage, as is every attribute that people read, such as `alt`. There are two exceptions: elements that aren't to be translated, and sentences or attributes that have no letters outside their codes.

Which elements and attributes those are is only tested. So are the report's counts of passages, and telling a word from an address.

### A translator can't change a page's structure
It's proved that each sentence and attribute of a built page has either its own translation or today's source wording. Its tags are copied from the leaflet, and a translator's `<`, `>` and `"` are escaped. The rest of the page stays byte for byte, apart from labels and marks of language and direction.

What those labels say is only tested, and so is that a parser finds the same structure in the result.

### Accepted work isn't lost
It's proved that the text which translations are saved as can always be read back, and gives the same ones. A returned unit changes only its own passage's translation, and only if it's accepted. Apart from `prune`, no command saves a language's file without a translation for each passage that had one when it was loaded.

### Corrections last
It's proved that a translation becomes superseded when a different one replaces it, and that a superseded one is never in use. Without `--restore`, a build leaves it superseded, and doesn't let a cleared translation replace one that's in use.

Reading `--restore` from the command line is only tested.

### Withdrawn files are kept
It's proved that moving a file to withdrawn/ uses no operation that writes over another file. If the file isn't simply renamed, it's removed only after a copy has been made or found.

Recognizing a copy, and choosing which files to move, are only tested.

### Suggestions and drafts need confirming
It's proved that each target goes out either empty or marked `needs-review-translation`, and that one which comes back with that mark is never accepted. A target with no state isn't accepted if it's recognized as a pasted suggestion, unless that passage has had the same translation itself. An unconfirmed target changes nothing, and never hides a refusal.

Recognizing a pasted suggestion is only tested, and so is catching one that matches the passage's own cleared translation. So are choosing the suggestion, the note on what changed, and ignoring what's in `<alt-trans>`.

### A draft has today's numbers
It's proved that a draft has exactly the codes of today's source, and that the program finds the same numbers and addresses in both.

Putting each code in the right place is only tested, and so is noticing a short number that the earlier translator typed out.

### Pruning clears only what's outdated
It's proved that `prune` keeps the translations of the leaflets that it read, unchanged, and leaves no others in use in the files that it saves. What was superseded stays so. It saves only if it found leaflets, and found none to be unreadable or to have an unclosed element. Apart from taking its lock, it changes nothing but the saved translations.

It's only tested that a cleared translation isn't suggested, and that nothing but a returned file brings it back.

### What has no proof
Nothing is proved about a page's direction, or about the order in which a right-to-left page shows a number. A test has FriBidi lay out 10,000 generated paragraphs, if that library is installed. No browser has been tried, for that or for reading HTML. Removing the report of a language that's gone, and noticing an edited outgoing file, are only tested.

The tests also compare the whole program with a plain model, as edits, returned files and prunes come in any order.

These are checked as the program runs:
- Saved translations are checked again whenever they're loaded.
- The program stops with an internal error if a sentence would end inside an inline element that isn't to be translated, if a code has no tag in its page, or if two sentences overlap.
- The runtime doesn't let the program write to pages/ by that name, and a build stops if links make pages/ overlap a language's folder in site/.
