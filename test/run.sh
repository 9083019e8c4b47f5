#!/bin/sh
# Runs the built program, $PROGRAM, in an empty folder.
set -eu

mkdir pages
echo '<p>Call 999.</p>' > pages/help.html
"$PROGRAM" extract de
grep -qF '<source>Call <ph id="c1">999</ph>.</source>' outgoing/de.xlf
