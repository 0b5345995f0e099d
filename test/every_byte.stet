// Changes each byte of an archive of the demo's puppet in turn, and cuts it at every length. Only a
// cut can be carried on.

import marionette { Archive }
import ./support/damage { lost_frames, numbers, refused_at }
import ./support/takes {
  Frame, archive_of, block_size, carried_on, frames_of, header_size, routine,
}

const count = 200

fn main() {
  (whole, performed) = (archive_of(count), routine(count))
  before = frames_of(whole)
  for at in 0..whole.size {
    for byte in [whole[at] ^ 1, whole[at] ^ 0x80, ~whole[at], 0] {
      if byte != whole[at] { try_change(whole, at, byte, before) }
    }

    try_cut(whole[..at], before)
    if at < header_size { continue }
    lacking = performed[(at - header_size) / block_size * 64..]
    for padding in [0, 512] {
      if carried_on(concat([whole[..at], List.filled(padding, u8(0))]), lacking) != whole {
        panic("carrying on from a cut at {at} gave other bytes")
      }
    }
  }
}

fn try_change(whole: [u8], at: Size, byte: u8, before: [Frame]) {
  var bytes = copy whole
  bytes[at] = byte
  var archive = Archive.open(bytes) catch _ {
    if at >= header_size { panic("a change at {at} was refused") }
    return
  }

  if at < header_size or archive.frame_count > count { panic("a change at {at} opened wrongly") }
  first = (at - header_size) / block_size * 64
  if lost_frames(edit archive, before) != numbers(first, min(first + 64, count)) {
    panic("a change at {at} didn't cost just its block")
  }

  is_cut = at == whole.size - 1 and byte == 0
  if not is_cut and refused_at(bytes) != first {
    panic("carrying on from a change at {at} wasn't refused at its block")
  }
}

fn try_cut(cut: [u8], before: [Frame]) {
  var archive = Archive.open(cut) catch _ {
    if cut.size >= header_size { panic("a cut at {cut.size} was refused") }
    return
  }

  if cut.size < header_size or archive.is_finished { panic("a cut at {cut.size} opened wrongly") }
  kept = (cut.size - header_size) / block_size * 64
  if archive.frame_count != kept or lost_frames(edit archive, before) != numbers(kept, count) {
    panic("a cut at {cut.size} doesn't have just its whole blocks")
  }
}
