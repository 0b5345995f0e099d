// Changes each byte of an archive of the demo's puppet in turn, and cuts it at every length. Only a
// cut can be carried on.

import marionette {
  Archive, Channel, ChannelValue, FrameError, FrameRate, IntRange, Pose, Range, Recorder,
}
import ../demo/puppet

const count = 200

// These are worked out by hand from ARCHIVE.md.
const header_size = 159
const block_size = 3177

data Frame { pose: Pose, values: List<ChannelValue> }

fn main() {
  channels: List<Channel> = [:integer(IntRange(1, 40)), :number(Range(0.0, 0.6, max_error: 0.002))]
  routine = List.filled_by(count, n => performed(n))
  whole = finish_with(Recorder(puppet.skeleton(), FrameRate(30_000, 1001), channels), routine)
  var archive = Archive.open(whole), before = copy routine
  for n in 0..count {
    edit frame = before[n]
    archive.read(n, edit frame.pose, edit frame.values)
  }

  for at in 0..whole.size {
    for byte in [whole[at] ^ 1, whole[at] ^ 0x80, ~whole[at], 0] {
      if byte != whole[at] { try_change(whole, at, byte, before) }
    }

    try_cut(whole[..at], before)
    for padding in [0, 512] {
      cut = concat([whole[..at], List.filled(padding, u8(0))])
      if at >= header_size and carried_on(cut, routine) != whole {
        panic("carrying on from a cut at {at} gave other bytes")
      }
    }
  }
}

fn performed(n: Size) -> Frame {
  var pose = puppet.skeleton().rest_pose()
  puppet.perform(n, edit pose)
  Frame { pose, values: [:integer(1 + n % 40), :number(if n % 2 == 1 { 0.6 } else { 0.25 })] }
}

fn finish_with(take recorder: Recorder, frames: [Frame]) -> List<u8> {
  for frame in frames { recorder.write(frame.pose, frame.values) }
  recorder.finish()
  copy recorder.collect()
}

fn carried_on(saved: [u8], routine: [Frame]) -> List<u8> {
  (recorder, keep) = Recorder.carry_on(saved)
  lacking = routine[recorder.frame_count..]
  concat([saved[..keep], finish_with(recorder, lacking)])
}

fn try_change(whole: [u8], at: Size, byte: u8, before: [Frame]) {
  var bytes = copy whole
  bytes[at] = byte
  var archive = Archive.open(bytes) catch _ {
    if at >= header_size { panic("a change at {at} was refused") }
    return
  }

  if at < header_size or archive.frame_count > count { panic("a change at {at} opened wrongly") }
  first = (at - header_size) / block_size * 64
  if lost_frames(edit archive, before) != numbers(first, min(first + 64, count)) {
    panic("a change at {at} didn't cost just its block")
  }

  is_cut = at == whole.size - 1 and byte == 0
  if not is_cut and refused_at(bytes) != first {
    panic("carrying on from a change at {at} wasn't refused at its block")
  }
}

fn refused_at(saved: [u8]) -> Int? {
  _ = Recorder.carry_on(saved) catch FrameError.damaged(frame) { return frame }
  none
}

fn try_cut(cut: [u8], before: [Frame]) {
  var archive = Archive.open(cut) catch _ {
    if cut.size >= header_size { panic("a cut at {cut.size} was refused") }
    return
  }

  if cut.size < header_size or archive.is_finished { panic("a cut at {cut.size} opened wrongly") }
  kept = (cut.size - header_size) / block_size * 64
  if archive.frame_count != kept or lost_frames(edit archive, before) != numbers(kept, count) {
    panic("a cut at {cut.size} doesn't have just its whole blocks")
  }
}

// Returns the frames that give errors. Every other has to be as before, and there can be no more.
fn lost_frames(edit archive: Archive, before: [Frame]) -> List<Int> {
  var lost = List<Int>(), held = count - 1, frame = copy before[count - 1]
  for n in 0..=count {
    {
      archive.read(n, edit frame.pose, edit frame.values)
      held = n
    } catch _ {
      if n < count { lost.push(n) }
    }

    if held == count or frame != before[held] { panic("asking for frame {n} gave a wrong one") }
  }

  lost
}

fn numbers(from: Int, to: Int) -> List<Int> { List.filled_by(to - from, i => from + i) }
