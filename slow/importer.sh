#!/bin/sh
# A program that imports the package proves its claims again, without the saved proofs in proofs/.
# So a proof that only just passes here can stop that program's release. This builds README's example
# as such a program. Run it from the project's top after any change to a proof.
set -eu

package=$(pwd)
program=$(mktemp -d)
trap 'rm -rf "$program"' EXIT

cd "$program"
stet new . tool empty
rm -f src/*.tests
sed -n '/^```stet$/,/^```$/{/^```/!p;}' "$package/README.md" > src/main.stet
stet add "$package" stage/marionette
stet needs src/main.stet --fix
stet prove --fresh
