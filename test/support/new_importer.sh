# A script reads this with `.`, from the project's top. It moves the script into a new, empty
# program that imports the package as stage/marionette, and is removed when the script ends.
# $package is the folder that it came from.

package=$(pwd)
program=$(mktemp -d)
trap 'rm -rf "$program"' EXIT

cd "$program"
if ! { stet new . tool empty && stet add "$package" stage/marionette; } > log 2>&1; then
  cat log
  exit 1
fi

rm -f src/*.tests
