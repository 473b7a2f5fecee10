#!/bin/sh
# Runs and proves each of README.md's programs from a project that imports this package. An importer
# proves some of our lemmas again for itself, and one can fail there though it passes here.
set -eu
package=$(cd "$(dirname "$0")/.." && pwd)
work=$(mktemp -d)
trap 'rm -rf "$work"' EXIT

# A proof that's in this machine's cache would hide one that a new user's search doesn't find.
export STET_CACHE="$work/cache"

cd "$work"
stet new user tool empty
cd user
rm -f src/*.tests
stet add "$package" local/shardsplit

# Prints the README's nth block in a language.
block() {
  awk -v start="\`\`\`$1" -v wanted="$2" '
    $0 == "```" { inside = 0 }
    inside { print }
    $0 == start && ++seen == wanted { inside = 1 }
  ' "$package/README.md"
}

for n in 1 2 3 4; do
  block stet $n > src/main.stet
  stet run src/main.stet > "$work/printed"
  block text $n | diff - "$work/printed"
  stet prove
done
