# Leaflets

Leaflets is a command for a refugee assistance group whose advice leaflets change faster than its volunteers can translate them. It keeps an outdated translation from passing as current advice.

Whoever looks after the leaflets runs it. It cuts their HTML into *passages*, which are mostly single sentences, and writes those to an XLIFF 1.2 file, a format that translators' editors can open. It turns the files that come back into translated pages, and writes a report that says which pages are READY. When a leaflet changes, only the changed passages go out again, and their old translations leave the pages.

Build it with `stet release -o out/leaflets`, which needs Python 3.11 or later and a C compiler, and put out/ on your PATH. Keep that folder together, since it holds the Python that the program runs.

## An example
Run these commands in an empty folder. They write a leaflet, and send it out for translation into German.

```sh
mkdir pages
echo '<html lang="en"><meta charset="utf-8"><p>You may work. Call 999.</p>' > pages/help.html
leaflets extract de
```
```text
de: 2 passages to translate in outgoing/de.xlf
```

A volunteer fills in each `<target>` of that file, and sends it back. Here `sed` plays the volunteer. Building with the returned file gives a READY page.

```sh
sed -e '/<target>/d' -e '/<source>/{p; s/source>/target>/g;}' \
    -e 's/You may work/Sie dürfen arbeiten/' -e 's/Call/Wählen Sie/' outgoing/de.xlf > returned.xlf
leaflets build returned.xlf
cat reports/de.txt site/de/help.html
```
```text
returned.xlf: 2 accepted, 0 refused, 0 unfinished
de: 1 of 1 page ready
de: 1 of 1 page ready

READY      help.html: 2 of 2 passages translated
<html lang="de"><meta charset="utf-8"><p>Sie dürfen arbeiten. Wählen Sie 999.</p>
```

Now the advice changes. The next build takes the old translation off the page, and shows today's English until there's a new one. Only that sentence goes out again, with its old translation as a suggestion.

```sh
echo '<html lang="en"><meta charset="utf-8"><p>You may not work. Call 999.</p>' > pages/help.html
leaflets extract
leaflets build
cat reports/de.txt site/de/help.html
```
```text
de: 1 passage to translate in outgoing/de.xlf (1 suggested, 0 drafted)
de: 0 of 1 page ready
de: 0 of 1 page ready

NOT READY  help.html: 1 of 2 passages translated
  waiting: “You may not work.”

Outdated, and not used: 1 translation
<html lang="de"><meta charset="utf-8"><p><span lang="en" dir="ltr">You may not work.</span> Wählen Sie 999.</p>
```

## Using it
Run it in a folder that has your leaflets, as UTF-8, in pages/.

| Command | What it does |
|-|-|
| `leaflets extract [LANGUAGE...]` | Writes what's left to translate to outgoing/LANGUAGE.xlf, and counts its suggestions and drafts. Naming a language adds it to the project, and naming none means all of them. |
| `leaflets build [--restore] [RETURNED...]` | Takes in any returned files, and then writes site/LANGUAGE/ and reports/LANGUAGE.txt for every language. |
| `leaflets prune [LANGUAGE...]` | Clears the outdated translations, whose wording no leaflet has today, and counts them. Naming no language means all of them. |

**Run `extract` and `build` after editing a leaflet,** since the pages in site/ change only when you build. Back up translations/, which holds the volunteers' work.

**To withdraw a page or a form,** remove it from pages/ and build. Each file in site/LANGUAGE/ that has no original in pages/, even a handmade one, is moved to withdrawn/LANGUAGE/, and the build names it. So is the page of a leaflet that can't be read, or whose folder can't. A link to a folder can't be read, so keep the folder itself in pages/. Names that start with a dot are left alone.

**To correct a translation,** edit its returned file and build with it again. The wording that it replaces is then *superseded* for that passage and language. If that comes back, it's counted and changes nothing. `build --restore FILE...` accepts it again, and supersedes the one that was in use.

**To stop withdrawn advice from being suggested,** run `prune`. It prints a line for each language, such as `de: 2 outdated translations cleared` or `de: nothing to clear`.
- A cleared translation gives no suggestion or draft, and reports don't count it. If a leaflet says its wording again, that goes out like any new passage. It can be translated afresh, or from the file that brought its translation before. While a different translation is in use, the cleared one is counted as superseded, and only `--restore` brings it back.
- outgoing/, site/ and reports/ catch up at the next `extract` or `build`.
- What was superseded stays so, and a suggestion that a volunteer already has still needs confirming. For that, the cleared words stay in translations/, in a list of their own.
- It clears nothing, says why and exits with 2 if a named language isn't the project's, a folder or a leaflet can't be read, a leaflet has an unclosed `translate="no"` element, the file of any language to be pruned is damaged or can't be read, or there are no leaflets or no languages.

The exit code of `extract` and `build` is 1 if a passage was refused, a file or a folder couldn't be used or a `translate="no"` element wasn't closed, though the rest was done. Any command that couldn't finish exits with 2. A page that's waiting for translations isn't an error.

**For translators:** copy each `<bpt>`, `<ept>` and `<ph>` into the target exactly, wherever your grammar puts it. These are the passage's *codes*, and they stand for links, emphasis, phone numbers and addresses. Keep those whose id starts with `t` in their order, since they're tags that the leaflet doesn't nest properly. If a passage should stay as it is, copy it and mark it as translated, which is `<target state="translated">`.

**Using suggestions:** if a passage matches wording that was translated before, by 60% of its words or more, its `<alt-trans>` has that wording and its translation. A note says what has changed, which may be as small as a "not".
1. Copy the suggestion into the unit's own `<target>`, which is its first. Nothing inside `<alt-trans>` is ever taken in.
2. Mend it to say what today's `<source>` does, with the codes from that source. If only a number, a link or another code changed, the target already has a *draft* with today's, marked `state="needs-review-translation"`, so just check it.
3. Confirm it in your editor, or write `<target state="translated">`. `final` and `signed-off` count too.

A draft that keeps its state is unfinished, even if you edit it. A suggestion or a draft that comes back with no state, and with nothing changed but its codes, its spacing, invisible characters or how its accents are encoded, is counted as *unconfirmed*. That isn't an error, but it isn't used, and a passage that still has no translation goes out again.

**For authors:** most phone numbers and addresses are protected for you. So is any that a `tel:`, `sms:` or `mailto:` link both goes to and shows in its words, which don't include a `title` or an `alt`. Put `translate="no"` on names, and on these if no such link protects them:
- Short numbers, such as `15` or `39 19`.
- Numbers with letters, long dashes or a space after the plus, such as `1-800-RED-CROSS` or `+ 44 20 7946 0000`.
- Addresses with an apostrophe or other unusual punctuation, or with letters that aren't Latin.
- An address that touches a word or a footnote's number, with only a tag between them.

Close each `translate="no"` element, unless HTML lets you omit its end tag, as with `</li>` and `</p>`. If one runs on to the end of what's around it, or of the file, or is a heading that only the next heading ends, each command names it and its page is NOT READY. An element that takes its parent's end tag can't be noticed, as in `<div><div translate="no">…</div>`.

## Limits
**A READY page can still give wrong advice.** The program doesn't check what a translation means, so have someone read it.
- Short numbers aren't protected, so "14 days" can come back as "40 Tagen". Nor are the other kinds that are listed for authors above, unless they have a link or a mark.
- Two numbers can change places, as in "Call 999 for police or 111 for a doctor."
- What touches a number can be changed, so form I-589 can come back as N-589, `566#` as `566`, and `*3450` as `#3450`.
- A short or unusual web address, such as zh.ch or Refugee.Help, can be changed, even in a link that goes to it.
- A number or an address that only its link would protect can be lengthened if it's also marked `translate="no"`, as from 15 to 15-18.
- English can pass for a translation, if a copy differs from its source by as little as a no-break space, or a suggestion's old `<source>` is pasted as the target.
- A pasted suggestion with no state counts as a new translation once any of its words or punctuation is changed, even to a character that looks like it, such as a ligature.
- A unit that's marked `approved="no"` is published if its target has no state.
- Some sentences are cut in two. Each part is translated alone, and keeps its translation when the other changes. That happens in `<b>Dr</b>. Khan`, after an unlisted abbreviation as in "Govt. Office", at a new line in `<pre>`, and at the few other things that NOTES.md lists.
- Leaflets in different languages share translations, so an English "Gift" and a German "Gift" (poison) get the same one.
- Some source wording never goes out: what follows a `<kbd>` or a `<code>` whose end tag was forgotten, words that look like an address such as "STOP.NOW", a word that only a tag divides from an address, and attributes such as `srcdoc` and `aria-description`. An empty file is READY too.
- A report describes the last build, so it still says READY after an edit, and after `extract`.
- If one language's folder in site/ is a link to another's, the later language overwrites the earlier one's pages, whose report may still say READY.

**A right-to-left page can show a number out of order,** even if it's READY.
- That can happen to any number or address that isn't protected.
- It happens to a protected one if only part of it is in an element with a direction of its own, and that element has right-to-left words or isn't wholly in the sentence, as in `<bdi>اتصل 0808</bdi> 801`. Style sheets aren't read, so one that sets a direction can do the same.
- What a space, a slash, a picture or an empty `translate="no"` element divides from a number isn't held to it, so "N 244" shows as "244 N". Put `translate="no"` around the whole.
- Each leaflet is taken to be in one language. A paragraph that's marked with another language or direction may keep those marks after it's translated.
- A sentence that stays in the source language is marked by an element around it. A misnested element that starts or ends in another sentence can end that mark early, or be ended by it.

**Work can be lost, or withdrawn advice left in place.**
- One language's damaged file in translations/ stops a build, so a withdrawn leaflet can stay in the other languages' sites.
- `prune` trusts a leaflet that's empty or cut short, or has an unclosed `<code>`, script or comment, and clears the translations of what's missing. Only a returned file brings them back.
- A backup such as translations/de-backup.json is taken for a language, so it's pruned and published. Keep backups elsewhere.
- `extract` renames an outgoing file that was edited. If the very same file is set aside twice, any work since done in the first copy is overwritten.

**A good translation can be turned away.**
- "3.3.2026" is refused for "3 March 2026", since it reads as a new number. The French "réfugié.es" is refused as a new address.
- A target with no state that repeats a cleared translation of similar wording is unconfirmed, even if it was never suggested, and no note tells the volunteer why. Mark it as translated.
- Wording that was superseded before a prune still needs `--restore`, even if it's typed afresh and marked as translated.

**A command can be slow, or hang.**
- Wording of more than 1,000 words is too slow to compare, so it gets no suggestion or draft, and isn't suggested. In looking for unconfirmed targets, it's taken to match any wording whose length allows that.
- `extract` is slow if thousands of sentences differ only in their codes, are all translated in different words, and give only drafts that would be refused. That takes about 40 seconds for 20,000 of them and 2,000 changes.
- Runs in one folder take turns, so piping one into another can leave both waiting in silence.

## What's proved
A language's *memory* is its translations, as saved in translations/. A *code* is a `<bpt>`, `<ept>` or `<ph>`. *Kept* text is what isn't translated, such as a `translate="no"` element.

The proofs start from the words and tags that Python finds in a page, and are about calls that finish without a panic. For every rule, these jobs are only tested:
- Finding the leaflets, and noticing a folder or a leaflet that can't be read, or an unclosed element.
- Reading and writing the right files, and the counts of units and translations that are printed.
- Doing all of a command's work, such as taking in each returned unit, saving what was accepted, and pruning each language.
- Surviving a crash, a failing disk or two runs at once.

**No outdated translations.** A passage has all the words and tags of its sentence or attribute, in order, with spaces between the same words. So two wordings that differ in more than spacing are never one passage. The memory gives a translation only for the very passage that it was accepted for. A returned unit is accepted only if its source is among the current passages. Collecting those from the leaflets is only tested, and so is where a sentence begins and ends.

**Links and numbers come back.** An accepted translation has exactly its source's codes for links, emphasis and phone numbers, no two of its pairs overlap, and the same numbers and addresses are found in its text. They may be in any order, except that the codes of stray and misnested tags keep theirs. Each code of a translated sentence is in the built page. Recognizing a number or an address, by its looks or by its link, is only tested. So is refusing a link or emphasis that was emptied, a code that moved into or out of one, or words that lengthen or divide a number or address that only its link protects.

**The round trip.** A current passage that comes back as it went out, marked as translated, is accepted, unless there's no `--restore` and that copy is superseded, or is cleared while another translation is in use. That's only tested for a passage whose suggestion or draft repeated a translation that it once had. A page whose passages were all accepted that way, or have no translation, is rebuilt byte for byte. Choosing what goes out, the trip through XLIFF, and that a good translation with new words is accepted are only tested.

**Readiness.** Each word, and each attribute for readers, is in a passage, unless it's in an element that's kept, or its sentence or attribute has no letters outside its codes. The report counts a page as ready, and gives it a READY line, just when each of its passages has a translation and no unclosed element was found in it. No other line starts with READY. A report is saved only after its pages were built from the same leaflets and from that language's memory, and the old report is removed before they are. Which elements are kept, which attributes are for readers, that no word is taken for an address, and the counts of passages are only tested.

**Structure.** In a translated page, each sentence and attribute holds its own passage's translation or today's source. Its tags are copied from the source, and a translator's words are escaped, so that they have no `<`, `>` or `"`. Kept text, such as a phone number in a title, is either copied or written out again in the same words. The rest of the page is kept byte for byte, apart from labels and marks of language and direction. What those say, and that a parser finds the same structure in the result, are only tested.

**Nothing accepted is lost.** The text that a memory is saved as can always be read back, and gives the same translations. A returned unit changes no other passage's translation, and none if it isn't accepted. Except by `prune`, a memory is saved only if it still has a translation of each passage that had one when it was loaded.

**Corrections last.** A translation that a different one replaces becomes superseded, and a superseded one is never in use. Without `--restore`, each memory that a build saves still has all that was superseded when it was loaded, and reading its text back loses none of that. Nor has any translation that was in use given way to one that had been cleared. Reading the flag is only tested.

**Withdrawn files are kept.** Moving a file to withdrawn/ uses no call that writes over another. It removes the original only after making a copy or finding one. Comparing the two, and choosing which files to move, are only tested.

**Suggestions need confirming.** Each outgoing target is empty or has the state `needs-review-translation`, and a target with that state is never accepted. A target with no state isn't accepted if it's found to repeat the translation of similar wording, unless the passage has had that translation itself. So the proof doesn't cover a pasted suggestion that matches the passage's own cleared translation. An unconfirmed target changes nothing, and is never one that would be refused. Recognizing a pasted suggestion, ignoring `<alt-trans>`, choosing the suggestion and the note on what changed are only tested.

**Drafts have today's numbers.** A draft has exactly the codes of today's source, and the same numbers and addresses are found in its text. Putting each code in the right place, and noticing a short number that the earlier translator typed out, are only tested.

**Pruning.** In each memory that `prune` saves, the translations of the leaflets that it read are unchanged, and no others are in use. What was superseded stays so. `prune` saves only if it found leaflets, and found none to be unreadable or to have an unclosed element. Apart from taking its lock, it changes files only by saving memories. Reading a memory's text back puts no cleared translation in use again. That cleared translations aren't suggested, and that nothing but a returned file brings one back, are only tested.

**Numbers in right-to-left pages.** Nothing is proved about the order in which a page shows a number, or about the page's direction. test/order.py has FriBidi lay out 10,000 generated paragraphs, if that's installed. No browser has been tried.

## What else is only tested or checked
Nothing is proved about the Python, which reads HTML and reads and writes XLIFF in a sandbox with no access to your files. It's tested on examples and on generated pages, including damaged ones, and its reading of text is compared with a second tokenizer's, though never with a browser's. The whole command is compared with a plain model, as edits, returned files and prunes come in any order, and the search for similar wording with a slow one. Removing the report of a language that's gone, and noticing an edited outgoing file, are only tested.

These are checked at run time:
- Saved translations are checked again whenever they're loaded.
- The program panics if a sentence would end inside a kept inline element, if a code has no tag in its page, or if two sentences overlap.
- The runtime doesn't let the program write to pages/ by that name, and a build stops if links make it overlap a language's folder in site/.
