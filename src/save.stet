// What a steerer saves, and the bytes that hold it.

import bytes { Bytes }
import ./envelope
import ./settings { BadSetting }
import ./units { Rate }

// Why a restore was refused.
pub type Refusal =
  | bad_setting(BadSetting)
  // The bytes are damaged, or never were a save.
  | not_a_save

pub data Save { drift: Rate }

Save is Bytes

pub fn Save.to_bytes(self) -> List<u8> { envelope.wrap(bytes.encode(self)) }

pub fn Save.from_bytes(stored: [u8]) -> Save? {
  bytes.try_decode<Save>(try envelope.unwrap(stored))
}
