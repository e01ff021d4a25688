// The key that a team's fingerprints are made under.

import codec
import siphash

// Its bytes are private, so it can't be printed or logged by accident.
pub type TeamKey { bytes: [u8; 16] }

// It doesn't hold the text, which may be nearly the real key.
pub data InvalidKey {}

InvalidKey is Shown {
  fn text(self) -> LogLine { "a fingerprint key must be 32 hex digits" }
}

pub fn TeamKey.from_bytes(bytes: [u8; 16]) -> TeamKey { TeamKey { bytes } }

// Reads 32 hex digits in either case. Whitespace around them, such as a file's last newline, is
// ignored.
pub fn TeamKey.from_hex(text: Str) -> TeamKey fails InvalidKey {
  bytes = codec.from_hex(text.trim()) else fail InvalidKey {}
  if bytes.size != 16 { fail InvalidKey {} }
  var key = TeamKey { bytes: [0; 16] }
  for i, byte in bytes { key.bytes[i] = byte }
  key
}

internal fn TeamKey.hash(self, message: [u8]) -> u64 { siphash.siphash(@bytes, message) }
