import crc
import random
import sim
import ./archive { Archive }

fn described(joints: [RotationFormat]) -> Description {
  stage = [
    Range.with_bits(-0.0, 0.1, 1),
    Range.with_bits(-8e307, 8e307, 48),
    Range.with_bits(1e-280, 3e-280, 17),
  ]
  channels: List<Channel> = [
    :integer(IntRange(Int.min_value(), Int.max_value())),
    :number(stage[1]),
    :integer(IntRange(-7, -7)),
  ]
  Description(Skeleton(stage, joints), FrameRate(Int.max_value(), 1001), channels)
}

fn header_of(description: Description) -> List<u8> {
  var bytes = List<u8>()
  _ = append_header(edit bytes, description)
  bytes
}

// Wraps any fields as a header with a good check.
fn forged(fields: [u8]) -> List<u8> {
  var writer = BitWriter(), bytes = copy signature.bytes
  for byte in fields { writer.write(byte, 8) }
  _ = append_chunk(edit bytes, 0, edit writer)
  bytes
}

test "a description comes back exactly" (joints: List<RotationFormat>, rest: List<u8>) {
  original = described(joints)
  Header { description, size, .. } = read_header(header_of(original) + rest)
  expect size == header_of(original).size
  expect description.rate == original.rate and description.channels == original.channels
  expect description.skeleton.stage == original.skeleton.stage
  expect description.skeleton.stage[0].low.bits() == (-0.0).bits()
  expect description.skeleton.joints == joints
}

test "a header that's cut or changed is refused" {
  var bytes = header_of(described([RotationFormat.with_bits(9)]))
  for at in 0..bytes.size {
    bytes[at] ^= 1
    for damaged in [bytes[..at], bytes[..]] {
      if at < signature.size {
        expect read_header(damaged) fails :not_an_archive
      } else {
        expect read_header(damaged) fails :bad_description
      }
    }

    bytes[at] ^= 1
  }
}

test "fields with a good check are refused, or are just what their description would write" {
  bytes = header_of(described(List.filled(5, RotationFormat.with_bits(9))))
  good = bytes[28..bytes.size - 1]
  expect forged(good) == bytes
  expect read_header(forged(concat([good, [0]]))) fails :bad_description
  for at in 0..good.size {
    expect read_header(forged(good[..at])) fails :bad_description
    for byte in [u8(0), 1, 2, 3, 21, 49, 0x7f, 0x80, 0xf0, 0xff] {
      var fields = copy good
      fields[at] = byte
      header = read_header(forged(fields)) catch _ { continue }
      expect header_of(header.description) == forged(fields)
    }
  }
}

fn any_count(edit rng: random.Rng) -> Int {
  [rng.below(100), rng.below(1 << rng.below(20)), 65_535 + rng.below(3)][rng.below(3)]
}

// The count of joints is at byte 95. With none, an integer channel and a number start at 111.
test "a description of any size takes under 64 MB, and opens only within the limits" (seed: u32) {
  var rng = random.new(seed)
  (joints, channels) = (any_count(edit rng), any_count(edit rng))
  small = header_of(described([]))
  (least_bits, kinds) = (4 + rng.below(17), [small[111..128], small[128..146]])
  var bytes = copy small[..95]
  bytes.put_le64(u64(joints))
  for _ in 0..joints { bytes.push(u8(least_bits + rng.below(21 - least_bits))) }
  bytes.put_le64(u64(channels))
  for _ in 0..channels { bytes.extend(kinds[rng.below(2)]) }
  length = u64(8 * (bytes.size - 28))
  bytes.push(1)
  bytes.store_le64(12, length)
  bytes.store_le64(20, ~length)
  bytes.store_le32(8, crc.crc32(0, bytes[12..]))

  var opens = true
  allocated = sim.bytes_allocated(() => {
    _ = Archive.open(bytes) catch :bad_description { opens = false }
  })

  expect allocated < 64_000_000 and opens == (joints <= 65_536 and channels <= 65_536)
}
