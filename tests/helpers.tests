import fingerprint { Fingerprinted }

data Holder<T> { value: T }

Holder<T: Fingerprinted> is Fingerprinted { kind = "holder" }

// Returns the bytes that are hashed for an alert whose one field holds the value.
pub fn bytes_of<T: Fingerprinted>(take value: T) -> List<u8> {
  fingerprint.hashed_bytes(Holder { value })
}
