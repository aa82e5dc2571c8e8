// Wraps bytes in their size and a checksum, so that damage in storage is noticed.

import crc

// The size takes 8 bytes, and the checksum 4.
const header_size = 12

pub fn wrap(contents: [u8]) -> List<u8> {
  claim unwrap(result) == contents

  var envelope = List<u8>()
  envelope.put_le64(u64(contents.size))
  envelope.put_le32(crc.crc32(0, contents))
  envelope.extend(contents)
  envelope
}

// Returns none if the envelope is damaged.
pub fn unwrap(envelope: [u8]) -> [u8]? {
  contents = try envelope.slice(header_size, envelope.size)
  if envelope.le64(0) != u64(contents.size) or envelope.le32(8) != crc.crc32(0, contents) {
    return none
  }

  contents
}

// **Damage is noticed.** An envelope that's cut short or lengthened is refused.
pub proof fn a_change_of_size_shows(shorter: [u8], longer: [u8]) {
  require shorter.size < longer.size, longer[..shorter.size] == shorter

  claim unwrap(shorter) is none or unwrap(longer) is none
}

// So is one that has any one byte changed.
pub proof fn a_changed_byte_shows(envelope: [u8], at: Int, byte: u8) {
  require 0 <= at < envelope.size, byte != envelope[at]

  claim unwrap(envelope) is none or unwrap(envelope.with_item_at(at, byte)) is none

  if at >= header_size {
    crc.crc32_shows_change(0, envelope[header_size..], at - header_size, byte)
  }
}
