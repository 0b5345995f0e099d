#!/bin/sh
# A program that imports the package proves again the claims that its own calls rely on, without the
# saved proofs in proofs/. So a proof that only just passes here can stop that program's release.
# This releases and runs a program for each of the package's calls, some mixes of them, and each of
# README's examples. Run it from the project's top after any change to a proof. It takes about 15
# minutes, or give it a word to try just the programs that have it in their names.
set -eu

. test/support/new_importer.sh
cp package.stet no_limits

wanted=${1:-}
failed=

# Releases and runs src/main.stet, as if no other program had been.
release() {
  echo "$1" >> names
  case $1 in *"$wanted"*) ;; *) return ;; esac
  rm -rf proofs
  cp no_limits package.stet
  if { stet needs src/main.stet --fix && stet release --fresh && out/main; } > log 2>&1; then
    echo "released: $1"
  else
    cat log
    echo "FAILED: $1"
    failed=yes
  fi
}

# Takes a name, and then the lines of a main.
try() {
  name=$1
  shift
  printf 'import stage/marionette as m\nfn main() {\n%s\n}\n' "$(printf '  %s\n' "$@")" \
    > src/main.stet
  release "$name"
}

integers='m.IntRange(1, 40)'
range='m.Range.with_bits(0.0, 1.0, 8)'
format='m.RotationFormat.with_bits(10)'
identity='m.Quaternion.identity()'
skeleton="m.Skeleton([$range; 3], [$format; 4])"
pose="$skeleton.rest_pose()"
channel="m.Channel.number($range)"
writer='var writer = m.BitWriter()'
reader='var reader = m.BitReader([0x55; 64])'
recorder="var recorder = m.Recorder($skeleton, m.FrameRate(60, 1), [$channel])"

# These bytes are refused, which lets a program read an archive without recording one.
bytes='[0; 9]'
archive="archive = m.Archive.open($bytes) catch _ { return }"

try BitWriter.new '_ = m.BitWriter()'
try BitWriter.reserve "$writer" 'writer.reserve(99)'
try BitWriter.write "$writer" 'writer.write(5, 3)'
try BitWriter.write_signed "$writer" 'writer.write_signed(-5, 4)'
try BitWriter.bytes "$writer" '_ = writer.bytes().size'
try BitWriter.clear "$writer" 'writer.clear()'
try BitReader.new '_ = m.BitReader([1])'
try BitReader.bits_left '_ = m.BitReader([1]).bits_left()'
try BitReader.read "$reader" '_ = reader.read(3)'
try BitReader.read_signed "$reader" '_ = reader.read_signed(3)'

try IntRange.new "_ = $integers"
try IntRange.write "$writer" "$integers.write(edit writer, 17)"
try IntRange.read "$reader" "_ = $integers.read(edit reader)"
try Range.new '_ = m.Range(0.0, 1.0, max_error: 0.01)'
try Range.with_bits "_ = $range"
try Range.max_error "_ = $range.max_error()"
try Range.has "_ = $range.has(0.5)"
try Range.write "$writer" "$range.write(edit writer, 0.5)"
try Range.read "$reader" "_ = $range.read(edit reader)"

try Quaternion.identity "_ = $identity"
try Quaternion.is_rotation "_ = $identity.is_rotation()"
try Quaternion.angle_to "_ = $identity.angle_to($identity)"
try RotationFormat.new '_ = m.RotationFormat(max_error: 0.01)'
try RotationFormat.with_bits "_ = $format"
try RotationFormat.bits "_ = $format.bits()"
try RotationFormat.max_error "_ = $format.max_error()"
try RotationFormat.write "$writer" "$format.write(edit writer, $identity)"
try RotationFormat.read "$reader" "_ = $format.read(edit reader)"

try Skeleton.new "_ = $skeleton"
try Skeleton.rest_pose "_ = $pose"
try Skeleton.write "$writer" "$skeleton.write(edit writer, $pose)"
try Skeleton.read "$reader" "var pose = $pose" "$skeleton.read(edit reader, edit pose)"

try Channel.bits "_ = $channel.bits()"
try Channel.has "_ = $channel.has(:number(0.5))"
try FrameRate.new '_ = m.FrameRate(60, 1)'
try Recorder.new "$recorder" '_ = recorder'
try Recorder.write "$recorder" "recorder.write($pose, [:number(0.5)])"
try Recorder.finish "$recorder" 'recorder.finish()'
try Recorder.collect "$recorder" '_ = recorder.collect().size'
try Recorder.carry_on "_ = m.Recorder.carry_on($bytes) catch _ { return }"
try Archive.open "$archive" '_ = archive'
try Description.lowest_values "$archive" '_ = archive.description.lowest_values()'
try Archive.read "var $archive" "var pose = $pose, values = List<m.ChannelValue>()" \
  'archive.read(0, edit pose, edit values)'
try 'Range ==' "_ = $range == $range"
try 'Channel ==' "_ = $channel == $channel"
try 'Skeleton ==' "_ = $skeleton == $skeleton"
try 'Description ==' "$archive" "$recorder" '_ = archive.description == recorder.description'
try trim "_ = m.trim($bytes, 0, 0) catch _ { return }"

rotation="$format.write(edit writer, $identity)"
replay='var reader = m.BitReader(writer.bytes())'
try 'a rotation, read back' "$writer" "$rotation" "$replay" "_ = $format.read(edit reader)"
try 'a rotation and a pose' "$writer" "$rotation" "$skeleton.write(edit writer, $pose)"
try 'a rotation and every other kind of field' "$writer" "var pose = $pose" "$rotation" \
  'writer.write(5, 3)' 'writer.write_signed(-5, 4)' "$integers.write(edit writer, 17)" \
  "$range.write(edit writer, 0.5)" "$skeleton.write(edit writer, pose)" "$replay" \
  "_ = ($format.read(edit reader), reader.read(3), reader.read_signed(4))" \
  "_ = ($integers.read(edit reader), $range.read(edit reader))" \
  "$skeleton.read(edit reader, edit pose)"
try 'a rotation and an archive' "$writer" "$rotation" "$recorder" "var pose = $pose" \
  'recorder.write(pose, [:number(0.5)])' 'recorder.finish()' \
  'clip = m.trim(recorder.collect(), 0, 0)' '_ = m.Recorder.carry_on(clip)' \
  'var archive = m.Archive.open(clip), values = archive.description.lowest_values()' \
  'archive.read(0, edit pose, edit values)'

# Each example reads the files that those before it saved.
examples=$(grep -c '^```stet' "$package/README.md")
for example in $(seq "$examples"); do
  awk -v wanted="$example" '/^```/ { inside = $0 == "```stet" && ++seen == wanted; next } inside' \
    "$package/README.md" > src/main.stet
  release "README's example $example"
done

# A call that's added to the package needs a program above.
types=$(sed -n 's/^pub type \([A-Za-z]*\) .*/\1/p' "$package/marionette.stet" | paste -sd '|')
for call in $(
  sed -En "s/^pub (inline |simd )?fn (($types)\.[a-z_]+).*/\2/p" "$package"/codec/*.stet
  sed -En 's/^pub fn ([a-z_]+).*/\1/p' "$package/marionette.stet"
); do
  grep -qxF "$call" names || { echo "FAILED: no program tries $call"; failed=yes; }
done

[ -z "$failed" ]
