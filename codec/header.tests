import random
import sim
import ../test/support/forgery
import ./archive { Archive }

fn described(joints: [RotationFormat]) -> Description {
  stage = [
    Range.with_bits(-0.0, 0.1, 1),
    Range.with_bits(-8e307, 8e307, 48),
    Range.with_bits(1e-280, 3e-280, 17),
  ]
  channels: List<Channel> = [
    :integer(IntRange(Int.min_value(), Int.max_value())),
    :number(stage[1]),
    :integer(IntRange(-7, -7)),
  ]
  Description(Skeleton(stage, joints), FrameRate(Int.max_value(), 1001), channels)
}

fn header_of(description: Description) -> List<u8> {
  var bytes = List<u8>()
  _ = append_header(edit bytes, description)
  bytes
}

test "a description comes back exactly" (joints: List<RotationFormat>, rest: List<u8>) {
  original = described(joints)
  Header { description, size, .. } = read_header(header_of(original) + rest)
  expect size == header_of(original).size
  expect description.rate == original.rate and description.channels == original.channels
  expect description.skeleton.stage == original.skeleton.stage
  expect description.skeleton.stage[0].low.bits() == (-0.0).bits()
  expect description.skeleton.joints == joints
}

test "a header that's cut or changed is refused" {
  var bytes = header_of(described([RotationFormat.with_bits(9)]))
  for at in 0..bytes.size {
    bytes[at] ^= 1
    for damaged in [bytes[..at], bytes[..]] {
      if at < signature.size {
        expect read_header(damaged) fails :not_an_archive
      } else {
        expect read_header(damaged) fails :bad_description
      }
    }

    bytes[at] ^= 1
  }
}

test "fields with a good check are refused, or are just what their description would write" {
  bytes = header_of(described(List.filled(5, RotationFormat.with_bits(9))))
  good = forgery.fields_of(bytes)
  expect forgery.header(good) == bytes
  expect read_header(forgery.header(concat([good, [0]]))) fails :bad_description
  for at in 0..good.size {
    expect read_header(forgery.header(good[..at])) fails :bad_description
    for byte in [u8(0), 1, 2, 3, 21, 49, 0x7f, 0x80, 0xf0, 0xff] {
      var fields = copy good
      fields[at] = byte
      header = read_header(forgery.header(fields)) catch _ { continue }
      expect header_of(header.description) == forgery.header(fields)
    }
  }
}

fn any_count(edit rng: random.Rng) -> Int {
  [rng.below(100), rng.below(1 << rng.below(20)), 65_535 + rng.below(3)][rng.below(3)]
}

test "a description of any size takes under 64 MB, and opens only within the limits" (seed: u32) {
  var rng = random.new(seed)
  (joints, channels) = (any_count(edit rng), any_count(edit rng))
  (least_bits, kinds) = (4 + rng.below(17), [forgery.integer_channel(), forgery.number_channel()])
  fields = forgery.description(
    List.filled_by(joints, _ => u8(least_bits + rng.below(21 - least_bits))),
    List.filled_by(channels, _ => kinds[rng.below(2)]),
  )
  bytes = forgery.header(fields)

  var opens = true
  allocated = sim.bytes_allocated(() => {
    _ = Archive.open(bytes) catch :bad_description { opens = false }
  })

  expect allocated < 64_000_000 and opens == (joints <= 65_536 and channels <= 65_536)
}
