#!/bin/sh
# Takes a leaflet through the built program, $PROGRAM, with only its heading translated.
set -eu

mkdir pages
echo '<html lang="en"><meta charset="utf-8"><h1>Help</h1><p>Call 999.</p>' > pages/help.html
"$PROGRAM" extract de
grep -qF '<source>Call <ph id="c1">999</ph>.</source>' outgoing/de.xlf

sed '1,/<target>/s/<target>/<target>Hilfe/' outgoing/de.xlf > returned.xlf
"$PROGRAM" build returned.xlf
grep -qF '<h1>Hilfe</h1>' site/de/help.html
diff - reports/de.txt <<'END'
de: 0 of 1 page ready

NOT READY  help.html: 1 of 2 passages translated
  waiting: “Call 999.”
END

# Once the heading changes, its translation leaves the page, and the old file can't bring it back.
echo '<html lang="en"><meta charset="utf-8"><h1>No help</h1><p>Call 999.</p>' > pages/help.html
code=0
"$PROGRAM" build returned.xlf 2> err || code=$?
test "$code" = 1
grep -qF 'no leaflet says this any more' err
cmp pages/help.html site/de/help.html
