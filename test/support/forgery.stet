// Makes the start of an archive by hand from ARCHIVE.md, so it can say what no recorder would.

import crc

const signature = "MARION01"

// A header's fields follow the signature, the check and the two lengths.
const fields_at = signature.size + 4 + 8 + 8

// Wraps any fields as a header with a good check.
pub fn header(fields: [u8]) -> List<u8> {
  length = u64(8 * fields.size)
  checked = concat([length.le_bytes(), (~length).le_bytes(), fields, [1]])
  concat([signature, crc.crc32(0, checked).le_bytes(), checked])
}

// Returns a header's fields, without the byte that has its end mark.
pub fn fields_of(bytes: [u8]) -> [u8] { bytes[fields_at..bytes.size - 1] }

// Returns the fields of a description whose joints have these bits, and that has these channels.
pub fn description(joints: [u8], channels: [List<u8>]) -> List<u8> {
  var fields = List<u8>()
  for term in [u64(60), 1] { fields.put_le64(term) }
  for _ in 0..3 { fields.extend(widest_range()) }
  fields.put_le64(u64(joints.size))
  fields.extend(joints)
  fields.put_le64(u64(channels.size))
  for channel in channels { fields.extend(channel) }
  fields
}

// These two are the widest channel of each kind.
pub fn integer_channel() -> List<u8> {
  concat([[0], u64.wrap(Int.min_value()).le_bytes(), u64(Int.max_value()).le_bytes()])
}

pub fn number_channel() -> List<u8> { concat([[1], widest_range()]) }

fn widest_range() -> List<u8> {
  concat([(-8e307).bits().le_bytes(), 8e307.bits().le_bytes(), [48]])
}
