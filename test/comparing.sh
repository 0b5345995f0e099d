#!/bin/sh
# Runs comparing/rigs.tests in a new program. Inside this package `==` can see private fields, so
# only an importer shows what callers can compare.
set -eu

. test/support/new_importer.sh
for file in demo/puppet.stet test/support/takes.stet test/comparing/rigs.tests; do
  sed 's|^import marionette|import stage/marionette|; s|^import \.\./.*/|import ./|' \
    "$package/$file" > "src/${file##*/}"
done

stet test src/rigs.tests
