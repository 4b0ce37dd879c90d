#!/bin/sh
# README.md's example has to run in a new program, and print what README.md shows.
set -eu
package=$PWD
programs=$(mktemp -d)
trap 'rm -rf "$programs"' EXIT

# Prints the block of README.md that's fenced as this language.
block() { sed -n '/^```'"$1"'$/,/^```$/p' "$package/README.md" | sed '/^```/d'; }

cd "$programs"
stet new user tool empty > /dev/null
cd user
stet add "$package" art/quilt > /dev/null
block stet > src/main.stet
stet run src/main.stet > printed
block text | diff - printed
