#!/bin/sh
# Runs each program in README.md as a new user would, and expects the output that's shown after it.
set -e
package=$PWD
scratch=$(mktemp -d)
trap 'rm -rf "$scratch"' EXIT

# Prints one of the page's blocks, given its language and its number.
block() {
  awk -v start="\`\`\`$1" -v wanted="$2" '
    /^```/ { inside = $0 == start && ++seen == wanted; next }
    inside
  ' "$package/README.md"
}

cd "$scratch"
stet new school tool empty
cd school
stet add "$package" lessons/agreement
for number in $(seq "$(grep -c '^```stet' "$package/README.md")"); do
  block stet "$number" > src/main.stet
  stet run > ../printed
  block text "$number" | diff - ../printed
done
