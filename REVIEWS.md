# Reviews

## 2027-01-08, at 241e3db
I read all of the code, and tried the built program. Each page quoted below starts with `<html lang="en"><meta charset="utf-8">`, and [999] stands for a copy of that code.

These showed no bug:
- 3,000 generated pages, many of them damaged. Returned untranslated, all were rebuilt byte for byte. Returned in Arabic letters, all kept their tags and links.
- 20,000 passages with 2,000 changes. Each command took about 3 seconds, and a build with 200 returned files took 34.
- Killing `prune` at 80 moments around its save, and running it alongside `build`, `extract` and another `prune`.
- Damaged translations, a returned file that's cut short or given twice, the program's own output as a returned file, odd file names, a leaflet that's a pipe, a broken link or not UTF-8, a project inside pages/, and withdrawing one name three times.

### Bugs, worst first
**1. A READY Arabic page shows a phone number's groups in reverse order.**
- Input: `<p>Call <b>0808</b> <b>801</b> <b>0503</b> now.</p>`. Run `extract ar`, and build with a target that copies the source, with اتصل for "Call" and الآن for "now".
- Right: the number reads 0808 801 0503, as it does without the tags. SPEC.md has numbers come back exactly, and NOTES.md says that they read from left to right in such a page.
- Seen: exit 0, READY, and `<b>&#x2066;0808&#x2069;</b> <b>&#x2066;801&#x2069;</b> <b>&#x2066;0503&#x2069;</b>`. FriBidi lays the sentence's text out with **0503 801 0808**. I didn't try a browser.
- `<a href="tel:08088010503"><span>0808</span> <span>801 0503</span></a>` and `0808<span style="mso-spacerun:yes"> </span>801 0503` both show 801 0503 0808. An `&nbsp;` between two bold groups reverses them too.

**2. `prune` silently clears the translations of leaflets in a linked folder.**
- Input: pages/a.html has `<p>Hello there.</p>`, pages/sub/b.html has `<p>You may work.</p><p>Bring your card.</p>`, and both are READY in German. Run `mv pages/sub sub; ln -s ../sub pages/sub; leaflets prune`.
- Right: nothing is cleared. pages/sub/b.html still says both sentences (rule 12), and if it can't be read, README.md promises a reason and exit 2. That's what happens when the file itself is the link.
- Seen: `de: 2 outdated translations cleared`, exit 0, and nothing on standard error. With the folder put back, its page is NOT READY, with 0 of 2 passages. A link to a hidden folder inside pages/ does the same. `build` does complain of such a link, but `extract` doesn't.

**3. A linked number or address can be lengthened if it's also marked `translate="no"`.**
- Input: `<p>Call <a href="tel:15" translate="no">15</a> now.</p>`, returned as `Rufen Sie jetzt [15]-18 an.` Or `<p>Write to <a href="mailto:o'brien@help.org" translate="no">o'brien@help.org</a> now.</p>`, returned as `Schreiben Sie an x[o'brien@help.org].`
- Right: both are refused, by rule 8, as they are without the mark.
- Seen: both are accepted and READY, and the pages show 15-18 and xo'brien@help.org. `+[15]` and `[15] 1` are accepted too, and so is the x when the mark is on a `<span>` inside the link.

**4. After a prune, a pasted suggestion can be accepted without being confirmed.**
- Input: translate `Call 999 now.` as `Rufen Sie jetzt [999] an.` Change the page to `Please call 112 now.`, confirm `Rufen Sie jetzt [112] an.`, and prune. Add `Call 999 now.` again, and extract, which suggests the translation with 112. Paste that with today's code and no state, and build.
- Right: `1 unconfirmed`, as in a project that never had the first sentence. README.md says that cleared wording goes out like any new passage, and that a suggestion with no state and nothing changed but its codes is unconfirmed.
- Seen: `1 accepted`, and the page is READY. The harm is small, since the passage once had that translation.

### For the owner to decide
README.md or NOTES.md allows each of these, or names the gap. I saw each one, and each could hurt a user.
1. **After a prune, an old file beats a fresh translation.** old.xlf loses the "not" of "You may not work." The sentence is withdrawn, pruned and brought back, and new.xlf translates it rightly. A later `build old.xlf new.xlf` publishes the mistake as READY, with exit 0, and counts the right translation as superseded. Should a cleared translation ever replace one that's in use?
2. **A forgotten `</kbd>` or `</code>` keeps advice from translators.** Only "Press" goes out from `<p>Press <kbd>1 for an interpreter. Do not sign the form.</p>`, and the page is READY with the rest in English. Should these count as unclosed, as `translate="no"` does?
3. **`prune` trusts a damaged leaflet.** If a file is empty, zeroed or cut short, or has an unclosed `<code>`, `<script>` or comment, the translations of what's missing or hidden are cleared, with exit 0. No command undoes that without the returned files.
4. **After a prune, fresh work is turned away, and the volunteer isn't told why.** Change "Call 999 now." to "Call 112 now.", and prune. It goes out blank, with no note on confirming. The natural translation, with no state, is unconfirmed, and it goes out blank again. Likewise, a fresh translation that was superseded before the prune isn't used, even if it's marked as translated. This is the open question in NOTES.md.
5. **Two numbers can change places.** "Call 999 for police or 111 for a doctor." is READY as `Polizei [111], Arzt [999].` Grammar can call for a new order, so should the report point it out?
6. **An unlisted abbreviation cuts a sentence, and half of its translation outlives a change.** "Go to the Govt. Office alone." goes out as two passages. Translate them as "Gehen Sie" and "allein zum Amt.", and change "Go to" to "Never ring". The page, though NOT READY, says "Never ring the Govt. allein zum Amt."
7. **Words can be taken for an address.** `<p>STOP.NOW</p>` never goes out, and its page can be READY.
