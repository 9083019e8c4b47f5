# Notes

## Open questions about the spec
- **Is a passage that comes back in its source wording translated?** It may be a name, or an editor may have copied the source. It counts only if its target is marked `translated`, `final` or `signed-off`, and the report says how many such passages there are.
- **What happens to a page that isn't fully translated?** It's built anyway, with today's source wording wherever a translation is missing, and the report says that it isn't ready.
- **May a translation come back if its wording is changed, and later changed back?** It does, since it's a translation of exactly those words.
- **What is a phone number?** Nothing tells 999 from any other number, so every long number is protected, including years and amounts.

## Rules that must always hold
1. A translation is never used for any wording but the one that it translates.
2. A passage is refused unless its phone numbers, links and emphasis come back exactly.
3. Returning every passage untranslated rebuilds the original page.
4. A page is never reported as ready while any of its passages lacks a current translation.
5. A translator's words can't change a page's structure.
6. A bad return or a crash never loses a translation that was accepted.
