#!/bin/sh
# A build never changes the leaflets, even where links make pages/ and site/ overlap.
set -eu

listing() { find -L pages -type f -exec cksum {} + | sort; }

# Takes the build's exit code, and the commands that lay out the folders.
try_layout() (
  cd "$(mktemp -d ./layout.XXXXXX)"
  echo "$2"
  eval "$2"
  echo '<p>Help' > pages/help.html
  before=$(listing)
  "$PROGRAM" extract de
  sed 's/<target>/<target>Hilfe/' outgoing/de.xlf > returned.xlf
  code=0
  "$PROGRAM" build returned.xlf || code=$?
  test "$(listing)" = "$before"
  test "$code" = "$1"
)

try_layout 2 'mkdir -p site/de; ln -s site/de pages'
try_layout 2 'mkdir -p site/de/source; ln -s site/de/source pages'
try_layout 2 'mkdir site; ln -s site pages'
try_layout 2 'mkdir pages; ln -s pages site'
try_layout 2 'mkdir -p pages/built; ln -s pages/built site'
try_layout 2 'mkdir pages site; ln -s ../pages site/de'
try_layout 2 'mkdir -p site/en; ln -s site/en pages; ln -s en site/de'
try_layout 2 'mkdir -p web/de; ln -s web/de pages; ln -s web site'

# The leaflets may be beside the translated pages.
try_layout 0 'mkdir -p site/en; ln -s site/en pages'
try_layout 0 'mkdir -p web/en; ln -s web/en pages; ln -s web site'

# A withdrawn file isn't moved among the leaflets, left in the site, or taken for its own copy.
stray='mkdir -p pages site/de; echo old > site/de/old.pdf'
try_layout 2 "$stray; ln -s pages withdrawn"
try_layout 2 "$stray; ln -s site withdrawn"
try_layout 2 "$stray; ln -s site/de withdrawn"

# A link in the site is moved, and not what it leads to.
try_layout 0 "$stray; ln -s ../../pages site/de/en; ln -s old.pdf site/de/latest.pdf"

# A folder that's been moved and linked to is named, and its translations aren't cleared.
for place in ../sub .sub; do
  cd "$(mktemp -d ./linked.XXXXXX)"
  mkdir -p pages/sub
  echo '<p>Help' > pages/a.html
  echo '<p>Go' > pages/sub/b.html
  "$PROGRAM" extract de
  sed 's/<target>/<target>Hilfe/' outgoing/de.xlf > returned.xlf
  "$PROGRAM" build returned.xlf
  before=$(cksum translations/de.json)
  mv pages/sub "pages/$place"
  ln -s "$place" pages/sub
  for expected in prune:2 extract:1; do
    code=0
    "$PROGRAM" "${expected%:*}" 2> err || code=$?
    test "$code" = "${expected#*:}"
    grep -q '^leaflets: pages/sub: ' err
  done
  test "$(cksum translations/de.json)" = "$before"
  cd ..
done
