#!/bin/sh
# Takes thousands of phone links, corrections, withdrawn files and unclosed elements through a build.
set -eu

mkdir -p pages site/de/old
seq 5000 | sed 's|.*|Take <a href="tel:15">15</a>, |' > pages/one-sentence.html
{ echo '<a href="tel:15">'; seq 5000 | sed 's|.*|<p>Take step & on 15.|'; } > pages/one-link.html
"$PROGRAM" extract de
for verb in Nimm Hol; do
  sed -e '/<target>/d' -e '/<source>/{p; s/source>/target>/g; s/Take/'$verb'/g;}' outgoing/de.xlf > $verb.xlf
done

seq 5000 | sed 's|.*|<p><span translate="no">Aid</p>|' > pages/unclosed.html
for form in $(seq 1000); do echo "$form" > "site/de/old/$form.pdf"; done

code=0
"$PROGRAM" build Nimm.xlf Hol.xlf Nimm.xlf > out 2> err || code=$?
test "$code" = 1
grep -qx 'Nimm.xlf: 0 accepted, 0 refused, 0 unfinished, 5001 superseded' out
grep -qx 'de: 2 of 3 pages ready' out
test "$(grep -c 'has no end tag' err)" = 5000
test "$(ls withdrawn/de/old | wc -l)" -eq 1000
test ! -e site/de/old
