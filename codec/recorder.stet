// Records a take as an archive, whose bytes the caller collects in pieces.

part proofs/recorder

import ./archive { Archive, FrameError }
import ./bits { BitReader, BitWriter, ReadError, WriteError, grow, word_bits }
import ./blocks { bit_ahead, block_bits, block_frames, has_label, left_in_block, start_block }
import ./channel { Channel, ChannelValue }
import ./chunk { append_chunk, chunk_size, is_chunk_of }
import ./description { Description, FrameRate, max_channels, max_joints }
import ./header { OpenError, append_header }
import ./layout
import ./skeleton { Pose, Skeleton }

pub data AlreadyFinished {}

pub AlreadyFinished is Shown {
  fn text(self) -> Text { "the archive has been finished" }
}

pub type Recorder {
  pub readonly description: Description,
  pub readonly frame_count: Size = 0,
  pub readonly is_finished: Bool = false,

  // This has the frames that are held back.
  block: BitWriter,
  outbox: Outbox,

  // How many bytes were ready before any block. Carrying on has none, since the caller keeps them.
  internal readonly header_size: ProofOnly<Size>,
}
  claim @block.bit_count
    == layout.block_bits(@description.frame_bits, @frame_count % layout.block_frames)
  claim @block.has_room(
    layout.block_bits(@description.frame_bits, layout.block_frames) - @block.bit_count
  )
  claim has_label(@block, @frame_count / layout.block_frames, @outbox.first_check)

// Seals each block as a chunk, and has it ready to collect.
type Outbox {
  // The checks of the description and of the first block. That one is 0 until the block is sealed.
  seed: u32,
  first_check: u32 = 0,

  // The bytes that have been collected are lent to the caller, and go when the next block comes.
  bytes: List<u8> = [],
  collected: Size = 0,
} where collected <= bytes.size

// What `collect` would give.
pub spec fn Recorder.ready(self) -> [u8] { @outbox.bytes[@outbox.collected..] }

// Whether just this block has become ready since the earlier recorder.
spec fn Recorder.adds(self, earlier: Recorder, block: BitWriter) -> Bool {
  earlier.ready().is_prefix_of(@ready())
    and is_chunk_of(@ready()[earlier.ready().size..], @outbox.seed, block)
}

// Whether just the header and every full block are ready, as they are in a new recorder until it's
// collected from or finished.
internal spec fn Recorder.has_whole_take(self) -> Bool {
  full = @frame_count / layout.block_frames
  @ready().size == layout.block_start(@header_size, @description.frame_bits, full)
}

// Bit i of a frame, in a recorder that has its whole take.
internal spec fn Recorder.bit(self, frame: Int, i: Int) -> Bool {
  full = @frame_count / layout.block_frames
  recorded_bit(@ready(), @header_size, @description.frame_bits, full, @block, frame, i)
}

// The description is ready to collect at once. An archive may have at most 65,536 joints and 65,536
// channels, since one with more couldn't be opened.
pub fn Recorder.new(take skeleton: Skeleton, rate: FrameRate, channels: [Channel]) -> Recorder {
  require skeleton.joints.size <= max_joints, channels.size <= max_channels

  description = Description(skeleton, rate, channels)
  var header = List<u8>()
  seed = append_header(edit header, description)
  Recorder.at_block(description, 0, Outbox { seed, bytes: header })
}

// Returns a recorder whose next frame starts this block. It has room to fill one and to seal it.
fn Recorder.at_block(take description: Description, number: Size, take outbox: Outbox) -> Recorder {
  bits = block_bits(description.frame_bits, block_frames)
  var block = BitWriter()
  block.reserve(bits)
  outbox.bytes.reserve(chunk_size(bits))
  start_block(edit block, number, outbox.first_check)
  header_size: ProofOnly<Size> = proof_only(outbox.bytes.size)
  Recorder { description, frame_count: number * block_frames, block, outbox, header_size }
}

// Rule 10. The bytes to keep are the header and every full block, which are all intact, and the
// recorder holds each bit of the other frames.
spec fn Recorder.follows(self, archive: Archive, keep: Size) -> Bool {
  (full, held) = (@frame_count / layout.block_frames, @frame_count % layout.block_frames)
  identical(@description, archive.description)
    and @outbox.seed == archive.blocks.seed
    and (if full > 0 {
      archive.blocks.first_check == @outbox.first_check
    } else {
      @outbox.first_check == 0
    })
    and @frame_count == archive.frame_count
    and not @is_finished
    and @ready().is_empty()
    and keep == layout.block_start(archive.header_size, @description.frame_bits, full)
    and archive.blocks.are_intact(full)
    and if held > 0 {
      archive.start_of(full * layout.block_frames) is some(reader)
        and is_copied(reader, @block, layout.label_bits, held * @description.frame_bits)
    }
}

spec fn is_copied(reader: BitReader, writer: BitWriter, at: Int, bits: Int) -> Bool {
  every i in 0..bits { writer.bit(at + i) == has_bit(reader.field_ahead(i, 1), 0) }
}

// Returns a recorder that has all of the saved archive's frames, and how many of the saved bytes to
// keep. Its pieces go after those. It fails with the first frame that can't be read, counted or
// not, unless all that follows the intact blocks is zeros, or the next block cut short.
//
// A finished archive's last frames, up to 63, are in the next piece and not in the bytes to keep.
// So don't cut the only copy until that piece has been saved.
pub fn Recorder.carry_on(saved: [u8]) -> (Recorder, Size) fails OpenError | FrameError {
  claim if succeeds {
    Archive.open(saved) returns opened and result.0.follows(opened, result.1)
  }

  // Rule 10. Nothing else is thrown away.
  claim if succeeds {
    Archive.open(saved) returns opened
      and result.1 <= saved.size
      and opened.blocks.are_safe_to_drop(saved[result.1..])
  }

  var archive = Archive.open(saved)
  archive.check_all()
  proof archive.stored_blocks_are_intact()
  proof archive.blocks.clean_end_is_safe_to_drop(saved[archive.header_size..])

  (full, held) = (archive.frame_count / block_frames, archive.frame_count % block_frames)
  keep = archive.header_size + full * archive.blocks.stride()
  outbox = Outbox { seed: archive.blocks.seed, first_check: archive.blocks.check_in_label(full) }
  last_frames = if held > 0 { archive.reader_for(full * block_frames, held) } else { none }

  // This is the archive's last use, so its description is moved and not copied.
  var recorder = Recorder.at_block(archive.description, full, outbox)
  if last_frames is some(reader) { recorder.copy_frames(reader, held) }
  (recorder, keep)
}

// Stores the whole frame or none of it. There has to be one value for each channel, in order.
pub fn Recorder.write(edit self, pose: Pose, values: [ChannelValue])
    fails WriteError | AlreadyFinished {
  require pose.joints.size == @description.skeleton.joints.size
  require values.size == @description.channels.size

  claim succeeds == (not old @is_finished and @description.accepts(pose, values))
  claim if fails { identical(self, old self) } else { @frame_count == old @frame_count + 1 }
  claim grow never called

  // The frame follows those that were held back, and they all become ready with the 64th.
  claim if succeeds {
    any block: BitWriter {
      block.extends(old @block, @description.frame_bits)
        and @description.is_written(block, old @block.bit_count, pose, values)
        and if @frame_count % layout.block_frames == 0 {
          @adds(old self, block)
        } else {
          identical(@block, block) and @ready() == (old self).ready()
        }
    }
  }

  if @is_finished { fail AlreadyFinished {} }
  @description.write_frame(edit @block, pose, values)
  @frame_count += 1
  spec filled = @block
  @outbox.add_if_full(edit @block, @frame_count)
  prove if @frame_count % layout.block_frames == 0 { @adds(old self, filled) }
}

// Stores the reader's next frames bit for bit, since a rotation that's decoded and encoded again
// may get another field. They have to fit in the block that's being filled.
internal fn Recorder.copy_frames(edit self, reader: BitReader, count: Size) {
  require not @is_finished, 0 < count <= left_in_block(@frame_count)
  require count * @description.frame_bits <= reader.bits_left()

  claim @frame_count == old @frame_count + count

  // Frames that don't fill the block are only held back.
  claim if count < left_in_block(old @frame_count) {
    identical(@outbox, old @outbox)
      and is_copied(reader, @block, old @block.bit_count, count * @description.frame_bits)
  }

  claim @header_size == old @header_size
  claim if (old self).has_whole_take() {
    @has_whole_take() and every frame in 0..@frame_count {
      every i in 0..@description.frame_bits {
        @bit(frame, i)
          == if frame < old @frame_count {
            (old self).bit(frame, i)
          } else {
            bit_ahead(reader, @description.frame_bits, frame - old @frame_count, i)
          }
      }
    }
  }

  spec (before, start, frame_bits) = (@ready(), @header_size, @description.frame_bits)
  spec (full, held) = (@frame_count / layout.block_frames, @frame_count % layout.block_frames)
  bits = count * @description.frame_bits
  copy_bits(reader, bits, edit @block) catch _ { panic("the reader has the frames") }
  proof frames_are_appended(
    before,
    start,
    frame_bits,
    full,
    held,
    old @block,
    @block,
    reader,
    count,
  )
  @frame_count += count
  spec filled = @block
  @outbox.add_if_full(edit @block, @frame_count)
  proof if @frame_count % layout.block_frames == 0 and (old self).has_whole_take() {
    block_is_added(
      before, @outbox.bytes, start, frame_bits, full, layout.block_frames, filled, @outbox.seed,
    )
  }
}

fn copy_bits(take reader: BitReader, bits: Size, edit writer: BitWriter) fails ReadError {
  claim succeeds == (bits <= (old reader).bits_left())
  claim if succeeds {
    writer.extends(old writer, bits) and is_copied(old reader, writer, old writer.bit_count, bits)
  }

  for words in 0..bits / word_bits {
    invariant writer.extends(old writer, words * word_bits)
    invariant reader.is_after(old reader, words * word_bits)
    invariant is_copied(old reader, writer, old writer.bit_count, words * word_bits)

    writer.append(reader.read(word_bits), word_bits)
  }

  writer.append(reader.read(bits % word_bits), bits % word_bits)
}

// Makes the rest of the archive ready to collect. Finishing again does nothing.
pub fn Recorder.finish(edit self) {
  claim @is_finished and @frame_count == old @frame_count
  claim if old @is_finished { identical(self, old self) } else { @adds(old self, old @block) }

  if @is_finished { return }
  _ = @outbox.add(edit @block)
  @is_finished = true
}

fn Outbox.add(edit self, edit block: BitWriter) -> u32 {
  @bytes.remove_range(0, replace(edit @collected, 0))
  append_chunk(edit @bytes, @seed, edit block)
}

// The block has just been given the last of this many frames. If that has filled it, this adds it,
// and starts the next in its place.
inline fn Outbox.add_if_full(edit self, edit block: BitWriter, frame_count: Size) {
  if frame_count % block_frames != 0 { return }
  check = @add(edit block)
  if frame_count == block_frames { @first_check = check }
  start_block(edit block, frame_count / block_frames, @first_check)
}

// Lends the next piece of the archive, which is all that has become ready since the last call, and
// may be empty. It's never given again.
pub fn Recorder.collect(edit self) -> edit [u8] {
  start = @outbox.collected
  @outbox.collected = @outbox.bytes.size
  @outbox.bytes[start..]
}

// Returns what `collect` would, without copying it.
internal fn Recorder.into_bytes(take self) -> List<u8> {
  claim result == (old self).ready()

  Outbox { bytes, collected, .. } = take @outbox
  var ready = bytes
  ready.remove_range(0, collected)
  ready
}
