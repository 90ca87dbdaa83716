#!/bin/sh
# Each example in README.md has to run as it's shown. An example is a console block, which has a
# command after "$ " and then what that prints.
set -eu

project=$(dirname "$0")/..
cp -R "$project/example" .
mkdir tmp
ln -s "$PROGRAM" tmp/main

: > commands
awk '
/^```/ { is_example = $0 == "```console"; next }
!is_example { next }
sub(/^\$ /, "") || is_continued { print > "commands"; is_continued = /\\$/; next }
{ print }' "$project/README.md" > expected

grep -q '^Verdict' expected
sh -e commands > found
diff expected found
