// A line for each standard type that holds no other value.

part of fingerprint

Text is Fingerprinted {
  is_text = true

  fn encoded(self) -> Encoded { encoding.text(self) }
}

Str is Fingerprinted {
  is_text = true

  fn encoded(self) -> Encoded { encoding.text(self) }
}

Char is Fingerprinted {
  fn encoded(self) -> Encoded { encoding.text("{self}") }
}

Url is Fingerprinted {
  fn encoded(self) -> Encoded { encoding.text(self) }
}

system.Path is Fingerprinted {
  fn encoded(self) -> Encoded { encoding.text(@display()) }
}

net.Host is Fingerprinted {
  fn encoded(self) -> Encoded { encoding.text(self) }
}

Bool is Fingerprinted {
  fn encoded(self) -> Encoded { encoding.boolean(self) }
}

u8 is Fingerprinted {
  fn encoded(self) -> Encoded { encoding.integer(self) }
}

u16 is Fingerprinted {
  fn encoded(self) -> Encoded { encoding.integer(self) }
}

u32 is Fingerprinted {
  fn encoded(self) -> Encoded { encoding.integer(self) }
}

u64 is Fingerprinted {
  fn encoded(self) -> Encoded { encoding.integer(self) }
}

i8 is Fingerprinted {
  fn encoded(self) -> Encoded { encoding.integer(self) }
}

i16 is Fingerprinted {
  fn encoded(self) -> Encoded { encoding.integer(self) }
}

i32 is Fingerprinted {
  fn encoded(self) -> Encoded { encoding.integer(self) }
}

Int is Fingerprinted {
  fn encoded(self) -> Encoded { encoding.integer(self) }
}

i128 is Fingerprinted {
  fn encoded(self) -> Encoded { encoding.integer(self) }
}

F32 is Fingerprinted {
  fn encoded(self) -> Encoded { encoding.float(self) }
}

F64 is Fingerprinted {
  fn encoded(self) -> Encoded { encoding.float(self) }
}

Duration is Fingerprinted {
  fn encoded(self) -> Encoded { encoding.duration(self) }
}

Moment is Fingerprinted {
  fn encoded(self) -> Encoded { encoding.moment(self) }
}

MonotonicTime is Fingerprinted {
  fn encoded(self) -> Encoded { encoding.monotonic(self) }
}

every Decimal is Fingerprinted {
  fn encoded(self) -> Encoded { encoding.decimal(self) }
}
