#!/bin/sh
# A new program that adds this package has to release, with nothing for its author to prove. A
# release proves the package's claims again for that program's cells and difference, which takes
# minutes, so the gate doesn't run this. Run it from the project's top after changing a proof.
set -eu
package=$PWD
programs=$(mktemp -d)
trap 'rm -rf "$programs"' EXIT

# Releases README.md's example, after a sed script has edited it, and checks its first row.
releases() {
  echo "Releasing the example $1"
  cd "$programs"
  rm -rf user
  stet new user tool empty > /dev/null
  cd user
  stet add "$package" art/quilt > /dev/null
  sed -n '/^```stet$/,/^```$/p' "$package/README.md" | sed -e '/^```/d' -e "$2" > src/main.stet
  stet release
  out/main > printed
  head -n 1 printed | grep -x "$3"
}

releases "as it's written" '' 1496705223607671632398925076705298927052
releases "with the squared difference" 's/(a - b).abs()/(a - b) * (a - b)/' '[0-9]\{40\}'
releases "with a difference that can't panic" 's/(a - b).abs()/a != b/' '[0-9]\{40\}'
