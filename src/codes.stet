// The code by which a caller confirms some changes.
import codec
import json { Json }
import sha256

// It stops matching if any part of the changes is different when the caller confirms them.
pub fn confirmation<T: Json + Equal>(changes: T) -> Text {
  claim result == codec.hex(sha256.sha256(json.encode(changes)))

  // Nothing is left out of the hash, so different changes share a code only if SHA-256 has a
  // collision.
  claim json.try_decode<T>(json.encode(changes)) == changes and every other: T {
    if json.encode(other) returns text {
      if text == json.encode(changes) { other == changes }
    }
  }

  codec.hex(sha256.sha256(json.encode(changes)))
}
