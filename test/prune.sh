#!/bin/sh
# Clears half of 20,000 translations that differ only in their numbers, and brings them back.
set -eu

# Takes the step between the numbers.
write_page() { seq -w 1 "$1" 20000 | sed 's|.*|<p>Call 020 & now.|' > pages/help.html; }

mkdir pages
write_page 1
"$PROGRAM" extract de
sed -e '/<target>/d' -e '/<source>/{p; s/source>/target>/g; s/Call/Ruf/;}' outgoing/de.xlf > back.xlf
"$PROGRAM" build back.xlf

write_page 2
test "$("$PROGRAM" prune)" = 'de: 10,000 outdated translations cleared'
test "$("$PROGRAM" build)" = 'de: 1 of 1 page ready'

write_page 1
"$PROGRAM" build back.xlf > out
grep -qx 'back.xlf: 20000 accepted, 0 refused, 0 unfinished' out
