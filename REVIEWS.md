# Reviews

These have been fixed since: bugs 1 and 2 and the owner's question 1 of the first review, and bugs 1, 2, 3 and 6 of the second, apart from a new line in `<pre>`. Of its bug 5, only the order in Arabic has.

## 2027-01-08, at 241e3db
I read all of the code, and tried the built program. Each page quoted below starts with `<html lang="en"><meta charset="utf-8">`, and [999] stands for a copy of that code.

These showed no bug:
- 3,000 generated pages, many of them damaged. Returned untranslated, all were rebuilt byte for byte. Returned in Arabic letters, all kept their tags and links.
- 20,000 passages with 2,000 changes. Each command took about 3 seconds, and a build with 200 returned files took 34.
- Killing `prune` at 80 moments around its save, and running it alongside `build`, `extract` and another `prune`.
- Damaged translations, a returned file that's cut short or given twice, the program's own output as a returned file, odd file names, a leaflet that's a pipe, a broken link or not UTF-8, a project inside pages/, and withdrawing one name three times.

### Bugs, worst first
**1. A READY Arabic page shows a phone number's groups in reverse order.**
- Input: `<p>Call <b>0808</b> <b>801</b> <b>0503</b> now.</p>`. Run `extract ar`, and build with a target that copies the source, with اتصل for "Call" and الآن for "now".
- Right: the number reads 0808 801 0503, as it does without the tags. SPEC.md has numbers come back exactly, and NOTES.md says that they read from left to right in such a page.
- Seen: exit 0, READY, and `<b>&#x2066;0808&#x2069;</b> <b>&#x2066;801&#x2069;</b> <b>&#x2066;0503&#x2069;</b>`. FriBidi lays the sentence's text out with **0503 801 0808**. I didn't try a browser.
- `<a href="tel:08088010503"><span>0808</span> <span>801 0503</span></a>` and `0808<span style="mso-spacerun:yes"> </span>801 0503` both show 801 0503 0808. An `&nbsp;` between two bold groups reverses them too.

**2. `prune` silently clears the translations of leaflets in a linked folder.**
- Input: pages/a.html has `<p>Hello there.</p>`, pages/sub/b.html has `<p>You may work.</p><p>Bring your card.</p>`, and both are READY in German. Run `mv pages/sub sub; ln -s ../sub pages/sub; leaflets prune`.
- Right: nothing is cleared. pages/sub/b.html still says both sentences (rule 12), and if it can't be read, README.md promises a reason and exit 2. That's what happens when the file itself is the link.
- Seen: `de: 2 outdated translations cleared`, exit 0, and nothing on standard error. With the folder put back, its page is NOT READY, with 0 of 2 passages. A link to a hidden folder inside pages/ does the same. `build` does complain of such a link, but `extract` doesn't.

**3. A linked number or address can be lengthened if it's also marked `translate="no"`.**
- Input: `<p>Call <a href="tel:15" translate="no">15</a> now.</p>`, returned as `Rufen Sie jetzt [15]-18 an.` Or `<p>Write to <a href="mailto:o'brien@help.org" translate="no">o'brien@help.org</a> now.</p>`, returned as `Schreiben Sie an x[o'brien@help.org].`
- Right: both are refused, by rule 8, as they are without the mark.
- Seen: both are accepted and READY, and the pages show 15-18 and xo'brien@help.org. `+[15]` and `[15] 1` are accepted too, and so is the x when the mark is on a `<span>` inside the link.

**4. After a prune, a pasted suggestion can be accepted without being confirmed.**
- Input: translate `Call 999 now.` as `Rufen Sie jetzt [999] an.` Change the page to `Please call 112 now.`, confirm `Rufen Sie jetzt [112] an.`, and prune. Add `Call 999 now.` again, and extract, which suggests the translation with 112. Paste that with today's code and no state, and build.
- Right: `1 unconfirmed`, as in a project that never had the first sentence. README.md says that cleared wording goes out like any new passage, and that a suggestion with no state and nothing changed but its codes is unconfirmed.
- Seen: `1 accepted`, and the page is READY. The harm is small, since the passage once had that translation.

### For the owner to decide
README.md or NOTES.md allows each of these, or names the gap. I saw each one, and each could hurt a user.
1. **After a prune, an old file beats a fresh translation.** old.xlf loses the "not" of "You may not work." The sentence is withdrawn, pruned and brought back, and new.xlf translates it rightly. A later `build old.xlf new.xlf` publishes the mistake as READY, with exit 0, and counts the right translation as superseded. Should a cleared translation ever replace one that's in use?
2. **A forgotten `</kbd>` or `</code>` keeps advice from translators.** Only "Press" goes out from `<p>Press <kbd>1 for an interpreter. Do not sign the form.</p>`, and the page is READY with the rest in English. Should these count as unclosed, as `translate="no"` does?
3. **`prune` trusts a damaged leaflet.** If a file is empty, zeroed or cut short, or has an unclosed `<code>`, `<script>` or comment, the translations of what's missing or hidden are cleared, with exit 0. No command undoes that without the returned files.
4. **After a prune, fresh work is turned away, and the volunteer isn't told why.** Change "Call 999 now." to "Call 112 now.", and prune. It goes out blank, with no note on confirming. The natural translation, with no state, is unconfirmed, and it goes out blank again. Likewise, a fresh translation that was superseded before the prune isn't used, even if it's marked as translated. This is the open question in NOTES.md.
5. **Two numbers can change places.** "Call 999 for police or 111 for a doctor." is READY as `Polizei [111], Arzt [999].` Grammar can call for a new order, so should the report point it out?
6. **An unlisted abbreviation cuts a sentence, and half of its translation outlives a change.** "Go to the Govt. Office alone." goes out as two passages. Translate them as "Gehen Sie" and "allein zum Amt.", and change "Go to" to "Never ring". The page, though NOT READY, says "Never ring the Govt. allein zum Amt."
7. **Words can be taken for an address.** `<p>STOP.NOW</p>` never goes out, and its page can be READY.

## 2027-01-08, at 8ad6d6a
This second review of the same code looked where the first didn't, and quotes pages in the same way. The first one's findings are still open. Targets have no state. There was no browser, so the order of right-to-left text is FriBidi's, given from left to right, with `<br>` as the end of a paragraph and `<bdo>` as an override.

These showed no bug:
- 2,854 generated drafts. All were unfinished as sent and unconfirmed with no state, and gave just the expected page once confirmed.
- 30,000 targets with codes moved or dropped and odd characters added. None caused a panic, or added or lost a tag.
- Killing `build` 81 times, 52 of them after it began to withdraw pages. The next build always left the same files as an undisturbed one.
- Returned files in eight encodings, with CRLF, or nested 300,000 deep. Each was taken in rightly or reported.
- A page in site/ that's a link or a hard link to its leaflet, a linked translations/, and a form that becomes a link or is a pipe.
- An 8 MB picture in a sentence, a drawing of 50,000 paths, 20,000 table rows or unclosed tags, and 500 leaflets in ten languages. No command took over 5 seconds.

### Bugs, worst first
**1. A pasted suggestion publishes the opposite advice, unconfirmed, if a code was added or removed, or something invisible differs.**
- Input: translate `<p>You may <b>work</b> here.</p>` as `Sie dürfen [<b>]arbeiten[</b>].` Change the page to `<p>You may not work here.</p>`, and extract. Paste the suggestion without the two codes, which today's source doesn't have, and build.
- Right: `1 unconfirmed`. README.md says so of a suggestion "with nothing changed but its codes", and counts it as new only once its words or punctuation change. The ticket for suggestions asked less: "apart from what its codes contain".
- Seen: `1 accepted`, exit 0, and a READY page that says "Sie dürfen arbeiten." (You may work.) It's the same when the sentence gains a link along with its "not".
- With no codes at all, the paste is also accepted if its ü comes back as u and U+0308, if it gains a U+200E or a final no-break space, or if the no-break space in "ici !" becomes a plain one. Nobody could see those changes.

**2. A READY Arabic page shows form I-589 as 589-I.**
- Input: `<p>Send form I-589 now.</p>`, returned for `ar` as the source with أرسل النموذج for "Send form" and الآن for "now".
- Right: I-589, which is how the translator's own text is laid out. The marks that the program adds are what turn it round.
- Seen: exit 0, READY, and `I-&#x2066;589&#x2069;`, which shows as **589-I**. Likewise EX160 shows as 160EX, A123-456-789 as 123-456-789A, and 123ABC as ABC123.

**3. A READY Arabic page reverses a phone number that its author took care to mark.**
- Input: `<p>Call <span translate="no">Migrant Help<br>0808 801 0503</span> now.</p>`, with اتصل for "Call" and الآن for "now". Or `<p>Call <bdo dir="ltr">15</bdo> now.</p>`.
- Right: 0808 801 0503, as it reads without the span, and 15. NOTES.md has numbers read from left to right.
- Seen: exit 0 and READY. The first has `&#x2066;<span translate="no">Migrant Help<br>0808 801 0503</span>&#x2069;`, whose second line shows **0503 801 0808**. The second has `<bdo dir="rtl">15</bdo>`, which shows **51**. Unlike in the first review's bug 1, no tag divides these numbers.

**4. A web address that a link both goes to and shows can be changed.**
- Input: `<p>See <a href="https://zh.ch">zh.ch</a> now.</p>`, returned with zg.ch between the codes. Those are two Swiss cantons.
- Right: it's refused, by rule 8, as a change to bern.ch is. README.md doesn't list it among the addresses that need a mark.
- Seen: accepted, and READY with `<a href="https://zh.ch">zg.ch</a>`. The words of `<a href="https://refugee.help">Refugee.Help</a>` can be changed too.

**5. A phone number's `#` or `*` can be lost, changed or moved.**
- Input: `<p>Call 566# now.</p>`, returned without the `#`. Or `<p>Call *3450 now.</p>`, returned with `#[3450]`.
- Right: both are refused, since SPEC.md has a protected number come back exactly. README.md doesn't list these among the numbers that need a mark.
- Seen: accepted, and READY with 566 and #3450. Copied faithfully into Arabic, they show as `#566` and `3450*`.

**6. A stray or misnested tag cuts a sentence, and half of its translation outlives a change.**
- Input: `<p><b><i>You must</b></i> sign the form.</p>` goes out as two passages. Translate them as "Das Formular" and "müssen Sie unterschreiben." Change "must" to "must not", extract and build.
- Right: the whole sentence goes out again, and its old translation leaves the page (rule 1). A passage is a sentence, and NOTES.md's list of what cuts one doesn't have this.
- Seen: only "You must not" goes out. The page, though NOT READY, says "You must not müssen Sie unterschreiben." (…you must sign.) A stray `</span>`, a `</br>` or a new line in `<pre>` does the same. Nothing warns of any of them.

**7. A report says READY for pages that the same build has overwritten.**
- Input: pages/a.html has `<p>Hello there.</p>`. Run `extract fa prs`, and translate only `fa`. To give Dari readers the Persian pages meanwhile, run `mkdir -p site/fa; ln -s fa site/prs`, and build.
- Right: the build stops, as for other folders that overlap, or else site/fa/ is in Persian.
- Seen: exit 0, and reports/fa.txt says READY, but site/fa/a.html is in English.

**8. `extract` can write over a file that it set aside earlier.**
- Input: copy a partly translated file to outgoing/de.xlf, and extract, which renames it de.edited-….xlf. Go on translating in that file. Copy the same partly translated file to outgoing/de.xlf again, and extract.
- Right: both are kept, since the renaming is there to save someone's work.
- Seen: exit 0, the same name is used again, and the later work is gone.

**9. Piping the program into itself hangs.**
- Input: `(leaflets extract de >/dev/null; sed 's/<target>/<target>Hallo/' outgoing/de.xlf) | leaflets build /dev/stdin`
- Right: it finishes, as `cat returned.xlf | leaflets build /dev/stdin` does, or says what it's waiting for.
- Seen: in four runs of six, both waited in silence until `extract` was ended after 5 seconds. Alone, it takes a tenth of one. Nothing is lost.

### For the owner to decide
README.md or NOTES.md allows each of these. I saw each one, and each could hurt a user.
1. **English can pass for a translation.** A copy of `Do not sign&nbsp;the form.` that comes back with a plain space is READY, and isn't counted as the same as its source. So is "You may work here.", pasted from a suggestion's `<source>` as the target of "You may not work here."
2. **A deadline isn't protected.** "Appeal within 14 days." is READY as "Einspruch binnen 40 Tagen." Form I-589 can likewise come back as N-589. Should the report point out a short number that differs?
3. **A backup in translations/ becomes a language.** After `cp translations/de.json translations/de-backup.json`, `prune` clears the backup too, and `build` publishes site/de-backup/.
4. **One damaged language keeps withdrawn advice in the others' sites.** If ar.json is damaged, `build` exits with 2, and a leaflet that was removed stays in site/de/.
5. **A unit marked `approved="no"` is published,** if its target has no state.
6. **French inclusive spelling is refused.** "Les réfugié.es peuvent travailler." is taken to add an address.
7. **Leaflets in different languages share a translation.** An English "Gift" and a German "Gift" (poison) go out once, and both pages are READY with "Cadeau".
