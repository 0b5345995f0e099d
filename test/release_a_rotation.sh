#!/bin/sh
# Releases a new program that writes a single rotation. slow/importer.sh tries more such programs.
set -eu

. test/support/new_importer.sh
cat > src/main.stet <<'END'
import stage/marionette { BitWriter, Quaternion, RotationFormat }

fn main() {
  var writer = BitWriter()
  RotationFormat.with_bits(10).write(edit writer, Quaternion.identity())
  Console.print("{writer.bytes().size}")
}
END

stet release --fresh -o out/main
[ "$(out/main)" = 5 ]
