import random
import ../test/support/damage { flipped, refused_at, scene_bits, with_ones }
import ../test/support/takes {
  Frame, archive_of, block_start, carried_on, finish_with, frames_of, header_size, new_recorder,
  routine,
}
import ../test/support/tiny
import ./channel { Channel }
import ./description { FrameRate }
import ./int_range { IntRange }
import ./quaternion { Quaternion }
import ./range { Range, RangeBits }
import ./rotation { RotationFormat }
import ./samples
import ./skeleton { Skeleton }

fn numbers_in(bytes: [u8]) -> List<List<u64>> { frames_of(bytes).map(frame => frame.bits()) }

test "a trimmed archive is as if only the kept frames had been recorded" {
  saved = archive_of(200)
  bytes = trim(saved, 10, 30)
  expect bytes.size == 8118 and bytes == finish_with(new_recorder(), routine(200)[10..170])
  expect saved == archive_of(200)
  expect numbers_in(bytes) == numbers_in(saved)[10..170]

  var archive = Archive.open(bytes), frame = copy frames_of(bytes)[0]
  expect archive.is_finished and archive.frame_count == 160
  expect bytes[..header_size] == saved[..header_size]
  expect frame.values[0] == :integer(11)
  archive.read(159, edit frame.pose, edit frame.values)
  expect frame.values == [:integer(10), :number(0.6)]
  expect archive.read(160, edit frame.pose, edit frame.values) fails :no_such_frame(160)
}

test "dropping nothing gives the same archive, without any padding" {
  expect trim(archive_of(200) + List.filled(each(0, 512), u8(0)), 0, 0) == archive_of(200)
}

test "whole blocks can be kept, or a single frame" {
  (from_start, from_end, count, size, scene) = each((64, 8, 128, 6546, 25), (199, 0, 1, 241, 40))
  bytes = trim(archive_of(200), from_start, from_end)
  frames = frames_of(bytes)
  expect bytes.size == size and frames.size == count and frames[0].values[0] == :integer(scene)
}

test "every frame can be dropped" {
  from_start = each(200, 0, 120)
  bytes = trim(archive_of(200), from_start, 200 - from_start)
  expect bytes.size == 192 and bytes == archive_of(0)
  archive = Archive.open(bytes)
  expect archive.frame_count == 0 and bytes[..header_size] == archive_of(200)[..header_size]
}

test "bad counts are refused, and can be told from bytes that don't open" {
  (saved, most, least) = (archive_of(200), Int.max_value(), Int.min_value())
  counts = [(-1, 0), (0, -1), (201, 0), (0, 201), (120, 81), (most, most), (least, least)]
  for (from_start, from_end) in counts {
    expect trim(saved, from_start, from_end) fails TrimError.bad_counts
  }

  for count in [0, -1] {
    expect trim([0; 100], count, 0) fails OpenError.not_an_archive
    expect trim(saved[..50], count, 0) fails OpenError.bad_description
  }
}

test "a trimmed archive can be trimmed again, or carried on" {
  saved = archive_of(200)
  twice = trim(trim(saved, 10, 30), 5, 7)
  expect twice.size == 7528 and twice == trim(saved, 15, 37)

  expect carried_on(trim(saved, 0, 130), routine(200)[70..]) == saved
}

test "frames of 3 bits are trimmed across the end of a block" {
  bytes = trim(tiny.archive_of(tiny.counting(0, 70)), 61, 4)
  expect bytes.size == 146
  expect frames_of(bytes).map(frame => frame.pose.position)
    == [[1.0, 0.0, 1.0], [0.0, 1.0, 1.0], [1.0, 1.0, 1.0], [0.0, 0.0, 0.0], [1.0, 0.0, 0.0]]
}

test "a clip can start at any frame, and end on either side of a block's end" {
  saved = tiny.archive_of(tiny.counting(0, 200))
  for from in 0..=70 {
    for count in [0, 1, 63, 64, 65, 128, 129] {
      expect trim(saved, from, 200 - from - count)
        == tiny.archive_of(tiny.counting(from, from + count))
    }
  }
}

// Each joint has a tie for its largest component, which rounding can break another way.
test "trimming doesn't encode the frames again" {
  var frames = routine(5)
  for edit frame in frames {
    frame.pose.joints.fill(Quaternion { x: 0.5, y: 0.5, z: 0.5, w: 0.5 })
  }

  saved = finish_with(new_recorder(), frames)
  expect numbers_in(finish_with(new_recorder(), frames_of(saved))) != numbers_in(saved)
  expect numbers_in(trim(trim(saved, 1, 0), 0, 1)) == numbers_in(saved)[1..4]
}

test "any rig keeps its numbers, however often it's trimmed" (
  joints: List<RotationFormat>,
  bits: RangeBits,
  count: u8,
  seed: u32,
) {
  axis = Range.with_bits(-1.0, 2.0, bits)
  channels: List<Channel> = [:integer(IntRange(Int.min_value(), Int.max_value())), :number(axis)]
  empty = Recorder(Skeleton([axis, axis, axis], joints), FrameRate(60, 2), channels)
  var rng = random.new(seed), frames = List<Frame>(), pose = empty.description.skeleton.rest_pose()
  for _ in 0..count {
    for edit x in pose.position { x = samples.number(-1.0, 2.0, bits, edit rng) }
    for i, format in joints {
      pose.joints[i] = samples.rotation(format.component_bits, edit rng)
    }

    frames.push(Frame { pose, values: [:integer(-rng.below(1 << 60)), :number(pose.position[0])] })
  }

  var bytes = finish_with(empty, frames), from = 0, to = frames.size
  numbers = numbers_in(bytes)
  for _ in 0..3 {
    (from_start, from_end) = (rng.below((to - from) / 2 + 1), rng.below((to - from) / 2 + 1))
    bytes = trim(bytes, from_start, from_end)
    from += from_start
    to -= from_end
    expect numbers_in(bytes) == numbers[from..to] and bytes == finish_with(empty, frames[from..to])
  }
}

test "damage is refused exactly when a damaged frame would be kept" {
  (block, frames) = (each(0, 1, 2), routine(200))
  saved = flipped(archive_of(200), block_start(block) + 100)
  for (from, to) in [(0, 200), (0, 64), (10, 65), (63, 128), (64, 129), (70, 70), (192, 200)] {
    first = max(from, block * 64)
    if first < min(to, block * 64 + 64) {
      expect first_damaged(saved, from, 200 - to) == first
    } else {
      expect trim(saved, from, 200 - to) == finish_with(new_recorder(), frames[from..to])
    }
  }
}

fn first_damaged(saved: [u8], from_start: Int, from_end: Int) -> Int? {
  _ = trim(saved, from_start, from_end) catch FrameError.damaged(frame) { return frame }
  none
}

test "an archive that has lost its end is never trimmed into a finished one" {
  whole = archive_of(200)
  size = each(whole.size - 1, whole.size - 100, block_start(3))
  cut = concat([whole[..size], List.filled(each(0, 512), u8(0))])
  for (from, to) in [(0, 192), (10, 138), (128, 192), (192, 192)] {
    var recorder = new_recorder()
    for frame in routine(to)[from..] { recorder.write(frame.pose, frame.values) }
    bytes = trim(cut, from, 192 - to)
    expect bytes == recorder.collect() and not Archive.open(bytes).is_finished
    expect numbers_in(bytes) == numbers_in(whole)[from..to]
  }

  for (from_start, from_end) in [(1, 0), (0, 1), (10, 30), (191, 0)] {
    expect trim(cut, from_start, from_end) fails TrimError.unfinished
  }

  expect trim(cut, 193, 0) fails TrimError.bad_counts
}

test "a damaged last block can be trimmed off, and the rest then finished" {
  whole = archive_of(200)
  saved = flipped(whole, whole.size - 10)
  expect first_damaged(saved, 0, 0) == 192

  rest = trim(saved, 0, 8)
  expect not Archive.open(rest).is_finished
  expect carried_on(rest, []) == archive_of(192)
}

test "an impossible value under a good check is refused only if it's kept" {
  saved = with_ones(archive_of(3), scene_bits)
  expect first_damaged(saved, 0, 0) == 1 and trim(saved, 0, 2) == archive_of(1)
}

test "frames that a short block in the middle lacks aren't made up" {
  var saved = archive_of(200)
  shorter = archive_of(70)
  saved[..shorter.size].copy_from(shorter)
  expect first_damaged(saved, 5, 5) == 70
}

test "a take that was saved over a longer one can be trimmed out of the file" {
  (short, count) = (archive_of(50), each(200, 1000))
  saved = concat([short, archive_of(count)[short.size..]])
  expect short.size == 2648 and Archive.open(saved).frame_count == count
  expect trim(saved, 0, count - 50) == short
}

test "a clip that ends in the finishing block is finished, whatever follows that" {
  (whole, frames) = (archive_of(200), routine(200))
  saved = whole + each(copy "\n".bytes, archive_of(50))
  expect trim(saved, 0, 0) == whole
  for (from, to, size) in [(10, 193, 9247), (8, 200, 9723)] {
    clip = trim(saved, from, 200 - to)
    expect clip.size == size and clip == finish_with(new_recorder(), frames[from..to])
  }
}

test "junk that's counted as frames can be trimmed off, and can't be kept" {
  saved = archive_of(200) + List.filled(8192, u8(0xff))
  expect Archive.open(saved).frame_count == 320
  expect first_damaged(saved, 0, 119) == 200
  expect trim(saved, 0, 120) == archive_of(200)
}

test "a clip that ends before the finishing block is unfinished, if junk follows the take" {
  whole = archive_of(200)
  saved = concat([whole, "\n"])
  expect trim(saved, 10, 8) fails TrimError.unfinished
  expect trim(saved, 0, 8) == whole[..block_start(3)]
  expect trim(whole[..whole.size - 10], 10, 30) fails TrimError.unfinished

  clip = trim(concat([whole[..block_start(3)], List.filled(100, u8(0xff))]), 0, 0)
  expect clip == whole[..block_start(3)] and Recorder.carry_on(clip).1 == block_start(3)
}

test "a take of whole blocks with junk after it trims to an unfinished clip, which can be finished" {
  whole = archive_of(128)
  saved = concat([whole, "\n"])
  archive = Archive.open(saved)
  expect whole.size == 6546 and not archive.is_finished and archive.frame_count == 128
  expect refused_at(saved) == 128
  expect trim(saved, 1, 0) fails TrimError.unfinished

  clip = trim(saved, 0, 0)
  expect clip == archive_of(200)[..block_start(2)] and carried_on(clip, []) == whole
}

test "with junk after a take, its last frame makes a finished clip, and no frames an unfinished one" {
  whole = archive_of(200)
  saved = concat([whole, "\n"])
  (empty, last) = (trim(saved, 200, 0), trim(saved, 199, 0))
  archive = Archive.open(empty)
  expect empty == whole[..header_size] and not archive.is_finished and archive.frame_count == 0
  expect last.size == 241 and last == finish_with(new_recorder(), routine(200)[199..])
}

test "bad counts are reported before damage, and damage before a lost end" {
  saved = flipped(copy archive_of(200)[..block_start(3)], 4000)
  expect trim(saved, 100, 100) fails TrimError.bad_counts
  expect first_damaged(saved, 10, 30) == 64 and first_damaged(saved, 70, 30) == 70
  expect trim(saved, 130, 0) fails TrimError.unfinished

  clip = trim(saved, 128, 0)
  expect clip.size == 3336 and not Archive.open(clip).is_finished
  expect numbers_in(clip) == numbers_in(archive_of(200))[128..192]
}

test "a clip keeps the sign of a limit that's -0" {
  usual = archive_of(200)
  description = Archive.open(usual).description
  channels: List<Channel> = [description.channels[0], :number(Range(-0.0, 0.6, max_error: 0.002))]
  saved = finish_with(Recorder(description.skeleton, description.rate, channels), routine(200))
  expect saved.size == 10_116 and saved != usual
  expect Archive.open(saved).description == description and trim(saved, 0, 0) == saved
}

// This is README's way to recover, and it then finishes the take.
fn recovered(saved: [u8]) -> List<u8> {
  frame = refused_at(saved) else return carried_on(saved, [])
  carried_on(trim(saved, 0, Archive.open(saved).frame_count - frame), [])
}

test "whatever follows a take, or a cut in it, traps none of the frames before it" (
  count: u8,
  seed: u32,
) {
  whole = tiny.archive_of(tiny.counting(0, count))
  other = tiny.archive_of(tiny.counting(3, 500))
  var rng = random.new(seed)
  for size in [whole.size, tiny.header_size + rng.below(whole.size - tiny.header_size)] {
    noise = List.filled_by(rng.below(4 * tiny.block_size), _ => u8(rng.below(256)))
    for junk in [noise[..], noise.first_items(1), other[size..], other[..], whole[..]] {
      saved = concat([whole[..size], List.filled([0, 0, 200][rng.below(3)], u8(0)), junk])

      // The junk may happen to make a whole take of its own, or put back bytes that were cut.
      if saved == other { continue }
      var same = size
      while same < whole.size and saved.get(same) == whole[same] { same += 1 }
      frames = if same == whole.size { Int(count) } else { tiny.frames_within(same) }
      expect recovered(saved) == tiny.archive_of(tiny.counting(0, frames))
    }
  }
}
