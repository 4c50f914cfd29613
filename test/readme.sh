#!/bin/sh
# Follows README.md's example in an empty folder, and checks that it ends as README.md says.
set -eu

export PACKAGE="$PWD"
folder=$(mktemp -d)
trap 'rm -rf "$folder"' EXIT
cd "$folder"

# Each `sh` block is run, the `stet` block is the tool's source, and the `text` block is its output.
awk '
  /^```/ {
    if (kind == "stet") print "END_OF_SOURCE"
    kind = substr($0, 4)
    if (kind == "stet") print "cat > src/main.stet <<\\END_OF_SOURCE"
    next
  }
  kind == "sh" || kind == "stet" { sub("PATH/TO/THIS/FOLDER", "\"$PACKAGE\""); print }
  kind == "text" { print > "expected" }
' "$PACKAGE/README.md" > steps.sh

code=0
sh -e steps.sh > printed || code=$?
tail -n "$(grep -c '' expected)" printed | diff expected -
test "$code" -eq 1
