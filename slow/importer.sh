#!/bin/sh
# A program that imports the package proves its claims again, without the saved proofs in proofs/.
# So a proof that only just passes here can stop that program's release. This proves and runs each of
# README's examples as such a program. Run it from the project's top after any change to a proof.
set -eu

package=$(pwd)
program=$(mktemp -d)
trap 'rm -rf "$program"' EXIT

cd "$program"
stet new . tool empty
rm -f src/*.tests
stet add "$package" stage/marionette
for example in 1 2 3; do
  awk -v wanted="$example" '/^```/ { inside = $0 == "```stet" && ++seen == wanted; next } inside' \
    "$package/README.md" > src/main.stet
  stet needs src/main.stet --fix
  stet run src/main.stet
  stet prove --fresh
done
