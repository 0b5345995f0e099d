import random
import sim
import ../test/support/damage { flipped, refused_at }
import ../test/support/takes {
  Frame, archive_of, block_size, block_start, carried_on, finish_with, frame_bits, frames_of,
  header_size, new_recorder, routine,
}
import ../test/support/tiny
import ./mistakes { misfits, panics }
import ./quaternion { Quaternion }
import ./range { Range, RangeBits }
import ./rotation { RotationFormat }

// From ARCHIVE.md, these are where a block's parts start, in bytes.
const length_at = 4
const number_at = 20
const number_end = 28
const first_frame_at = 32

test "refused frames leave no trace, whenever the bytes are collected" {
  var recorder = new_recorder(), bytes = List<u8>()
  (frames, period) = (routine(200), each(1, 7, 64, 150, 1000))
  for n, frame in frames {
    recorder.write(frame.pose, frame.values)
    if n == 62 {
      var lost = copy frame.pose
      lost.joints[11] = Quaternion { x: 0.0, y: 0.0, z: 0.0, w: 0.0 }
      expect recorder.write(frame.pose, [:integer(41), :number(0.25)]) fails WriteError.out_of_range
      expect recorder.write(frame.pose, [:integer(1), :number(0.7)]) fails WriteError.out_of_range
      expect recorder.write(lost, frame.values) fails WriteError.not_a_rotation
    }

    if (n + 1) % period == 0 { bytes.extend(recorder.collect()) }
  }

  recorder.finish()
  expect recorder.write(frames[0].pose, frames[0].values) fails AlreadyFinished {}
  bytes.extend(recorder.collect())
  expect bytes == archive_of(200) and recorder.frame_count == 200

  recorder.finish()
  expect recorder.collect().is_empty()
}

test "the description is ready at once, and a block with its 64th frame" {
  var recorder = new_recorder()
  expect recorder.collect().size == header_size
  for n, frame in routine(130) {
    recorder.write(frame.pose, frame.values)
    expect recorder.collect().size == if n % 64 == 63 { block_size } else { 0 }
  }
}

test "recording allocates nothing, once there's room for a piece" {
  var recorder = new_recorder()
  (frames, period) = (routine(200), each(1, 64, 200))
  _ = recorder.collect()
  for round in 0..3 {
    allocated = sim.bytes_allocated(() => {
      for n in 0..1600 {
        recorder.write(frames[n % 200].pose, frames[n % 200].values)
        if (n + 1) % period == 0 { _ = recorder.collect() }
      }
    })

    if period <= 64 or round > 0 { expect allocated == 0 }
  }
}

test "a finished archive is carried on as if it had been recorded in one go" {
  count = each(0, 1, 63, 64, 70, 128, 200)
  saved = archive_of(count) + List.filled(each(0, 4000), u8(0))
  (recorder, keep) = Recorder.carry_on(saved)
  expect recorder.frame_count == count and keep == block_start(count / 64)
  expect concat([saved[..keep], finish_with(recorder, routine(200)[count..])]) == archive_of(200)
}

test "the frames that carrying on holds back come out when their block is full" {
  saved = archive_of(200)
  var (recorder, keep) = Recorder.carry_on(saved)
  expect keep == block_start(3)
  var bytes = copy saved[..keep]
  for n, frame in routine(256)[200..] {
    recorder.write(frame.pose, frame.values)
    piece = recorder.collect()
    expect piece.size == if n < 55 { 0 } else { block_size }
    bytes.extend(piece)
  }

  last = finish_with(recorder, [])
  expect last.size == 33 and bytes.size + last.size == 12_900 and bytes + last == archive_of(256)
}

// test/every_byte.stet tries every length.
test "an archive that was cut is carried on to the same bytes" (size: u16) {
  whole = archive_of(200)
  saved = whole[..header_size + Int(size) % (whole.size - header_size)]
  expect carried_on(saved, routine(200)[Archive.open(saved).frame_count..]) == whole
}

// Each joint has a tie for its largest component, which rounding can break another way.
test "carrying on doesn't encode the saved frames again" {
  var frames = routine(3)
  for edit frame in frames {
    frame.pose.joints.fill(Quaternion { x: 0.5, y: 0.5, z: 0.5, w: 0.5 })
  }

  saved = finish_with(new_recorder(), frames)
  expect carried_on(saved, []) == saved
}

test "carrying on is refused if the description or any frame is damaged" {
  frame = each(10, 100, 191, 199)
  frames_start = block_start(frame / 64) + first_frame_at
  saved = flipped(archive_of(200), frames_start + frame % 64 * frame_bits / 8 + 1)
  expect refused_at(saved) == frame / 64 * 64
  expect Recorder.carry_on(saved[..header_size - 1]) fails OpenError.bad_description
}

test "carrying on is refused if a block in the middle is intact but short" {
  var saved = archive_of(200)
  shorter = archive_of(70)
  saved[..shorter.size].copy_from(shorter)
  expect Recorder.carry_on(saved) fails FrameError.damaged(70)
}

test "a flipped bit in the length of a take's only block doesn't erase its frames" {
  saved = flipped(archive_of(50), block_start(0) + length_at)
  archive = Archive.open(saved)
  expect not archive.is_finished and archive.frame_count == 0
  expect refused_at(saved) == 0
}

test "a flipped bit in the last block is refused, unless it leaves a cut" {
  whole = archive_of(200)
  for at in block_start(3)..whole.size - 1 { expect refused_at(flipped(whole, at)) == 192 }
  expect refused_at(flipped(whole[..block_start(3)], block_start(2) + number_at)) == 128

  // The last byte is just the end mark.
  (recorder, keep) = Recorder.carry_on(flipped(whole, whole.size - 1))
  expect recorder.frame_count == 192 and keep == block_start(3)
}

test "carrying on is refused if junk follows the whole blocks" {
  whole = archive_of(200)
  expect refused_at(concat([whole[..block_start(3)], List.filled(100, u8(0xff))])) == 192
  expect refused_at(whole + List.filled(8192, u8(0xff))) == 200
  short = archive_of(50)
  expect refused_at(concat([short, whole[short.size..]])) == 50
}

test "up to four stray bytes after an unfinished take pass for a cut" {
  whole = archive_of(200)
  expect (whole.size, block_start(3)) == (10_116, 9690)
  saved = concat([whole[..block_start(3)], [0xff; 4]])
  (recorder, keep) = Recorder.carry_on(saved)
  expect recorder.frame_count == 192 and keep == block_start(3)
  expect refused_at(concat([saved, [0xff]])) == 192
}

test "no block is next after a finishing block" {
  saved = archive_of(200) + each(copy "\n".bytes, archive_of(50))
  archive = Archive.open(saved)
  expect not archive.is_finished and archive.frame_count == 200
  expect refused_at(saved) == 200
}

// Returns the block that a tiny recorder would make next, if it had from 0 to 64 more frames.
fn next_block(take recorder: Recorder, count: Size) -> List<u8> {
  for frame in tiny.counting(0, count) { recorder.write(frame.pose, frame.values) }
  if count < 64 { recorder.finish() }
  copy recorder.collect()
}

// Whether the bytes stop before the block's end, and have its lengths and number so far.
fn is_cut_from(bytes: [u8], block: [u8]) -> Bool {
  bytes.size < block.size
    and every i in length_at..min(bytes.size, number_end) { bytes[i] == block[i] }
}

// Cuts a block, mostly near one of its ends. It may then change a byte, or add some.
fn mishap(block: [u8], edit rng: random.Rng) -> List<u8> {
  sizes = [rng.below(33), rng.below(block.size), block.size - 1, block.size]
  var bytes = copy block[..sizes[rng.below(sizes.size)]]
  if bytes.size > 0 and rng.below(2) == 0 {
    bytes[rng.below(min(bytes.size, 34))] ^= u8(1) << rng.below(8)
  }

  bytes.grow_by([0, 0, 1, 300][rng.below(4)], 0)
  if rng.below(4) == 0 { bytes.grow_by([1, 4, 300][rng.below(3)], u8(rng.below(256))) }
  bytes
}

// The model asks a recorder for every block that could come next.
test "carrying on passes over only zeros, or the next block cut short" (
  bits: RangeBits,
  seed: u32,
) {
  var rng = random.new(seed), recorder = tiny.new_recorder(bits)
  full = rng.below(3)
  for frame in tiny.counting(0, 64 * full) { recorder.write(frame.pose, frame.values) }
  kept = copy recorder.collect()
  could_be_next = List.filled_by(65, held => next_block(recorder, held))

  for _ in 0..40 {
    held = [0, 63, 64, rng.below(64)][rng.below(4)]
    (block, rest) = (could_be_next[held], mishap(could_be_next[held], edit rng))
    if held == 64 and rest.starts_with(block) { continue }  // That's another value of `full`.

    end = (rest.find_last_where(byte => byte != 0) else -1) + 1
    readable = 64 * full + if rest.starts_with(block) { held } else { 0 }
    if rest[..end] == block or could_be_next.any(next => is_cut_from(rest[..end], next)) {
      (carried, keep) = Recorder.carry_on(kept + rest)
      expect carried.frame_count == readable and keep == kept.size
    } else {
      expect refused_at(kept + rest) == readable
    }
  }
}

fn large_recorder(joints: Size, channels: Size) -> Recorder {
  axis = Range.with_bits(0.0, 1.0, 48)
  skeleton = Skeleton([axis, axis, axis], List.filled(joints, RotationFormat.with_bits(20)))
  Recorder(skeleton, FrameRate(60, 1), List.filled(channels, Channel.number(axis)))
}

test "an archive can have 65,536 joints and 65,536 channels" {
  recorder = large_recorder(65_536, 65_536)
  var frame = Frame {
    pose: recorder.description.skeleton.rest_pose(),
    values: recorder.description.lowest_values(),
  }

  frame.pose.position = [0.0, 1.0, 0.0]
  frame.pose.joints[65_535] = Quaternion { x: 1.0, y: 0.0, z: 0.0, w: 0.0 }
  frame.values[65_535] = :number(1.0)
  expect frames_of(finish_with(recorder, [frame])) == [frame]
}

test "making a recorder with more joints or channels panics" {
  (joints, channels) = each((65_537, 0), (0, 65_537))
  expect panics(() => { _ = large_recorder(joints, channels) })
}

test "recording the wrong number of joints or values panics" {
  frame = each(misfits())
  expect panics(() => { _ = finish_with(new_recorder(), [frame]) })
}
