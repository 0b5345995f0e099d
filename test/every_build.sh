#!/bin/sh
# Rule 7. The other tests run unoptimised, with vector code going a lane at a time. This checks that
# each real build gives the bytes and numbers that the package first did.
set -eu

out=$(mktemp -d)
trap 'rm -rf "$out"' EXIT

for name in awkward_takes million_poses sample_archive; do
  echo "$name, with this processor's widest vectors"
  stet build "test/$name.stet" -o "$out/widest"
  "$out/widest" > /dev/null

  if [ "$(uname -m)" = x86_64 ]; then
    echo "$name, without AVX-512"
    stet build "test/$name.stet" --no-avx512 -o "$out/narrow"
    "$out/narrow" > /dev/null
  fi
done

if ! command -v node > /dev/null; then
  echo "the native builds passed, but JavaScript and Wasm need node" > "$SKIP_FILE"
  exit 0
fi

for name in awkward_takes sample_archive; do
  echo "$name, as JavaScript"
  stet build "test/$name.stet" --js "$out/$name"
  node "$out/$name"/*.js > /dev/null

  echo "$name, as Wasm"
  stet build "test/$name.stet" --target wasm32-wasip1 -o "$out/takes.wasm"
  node --no-warnings --input-type=module - "$out/takes.wasm" > /dev/null <<'END'
import { readFileSync } from "node:fs"
import { WASI } from "node:wasi"

const wasi = new WASI({ version: "preview1", returnOnExit: true })
const { instance } = await WebAssembly.instantiate(readFileSync(process.argv[2]), wasi.getImportObject())
process.exit(wasi.start(instance))
END
done
