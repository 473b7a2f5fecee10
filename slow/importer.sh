#!/bin/sh
# Makes a project by README.md's commands, and there runs and proves each of its programs. An
# importer proves some of our lemmas again for itself, and one can fail there though it passes here.
set -eu
package=$(cd "$(dirname "$0")/.." && pwd)
work=$(mktemp -d)
trap 'rm -rf "$work"' EXIT

# A proof that's in this machine's cache would hide one that a new user's search doesn't find.
export STET_CACHE="$work/cache"

cd "$work"

# Prints the README's nth block in a language.
block() {
  awk -v start="\`\`\`$1" -v wanted="$2" '
    $0 == "```" { inside = 0 }
    inside { print }
    $0 == start && ++seen == wanted { inside = 1 }
  ' "$package/README.md"
}

eval "$(block sh 1 | sed 's|PATH/TO/THIS/FOLDER|"$package"|')"

for n in 1 2 3 4; do
  block stet $n > src/main.stet
  stet run > "$work/printed"
  block text $n | diff - "$work/printed"
  stet prove
done
