// Wraps bytes that travel between machines. A damaged fingerprint is still a fingerprint, so
// without a checksum it would look like a difference between the runs.

import xxh

// Change the number whenever the encoding, the fingerprints or the order of names change.
const header = "parted 5\n"
const checksum_size = 8

pub type ReadError = unknown_format | damaged | invalid

ReadError is Shown {
  fn text(self) -> LogLine {
    match self {
      :unknown_format => "the bytes weren't written by this version of parted"
      :damaged => "the bytes were damaged or cut short"
      :invalid => "the bytes don't hold what was asked for"
    }
  }
}

pub fn wrap(contents: [u8]) -> List<u8> {
  concat([header, xxh.xxh64(contents).le_bytes(), contents])
}

pub fn unwrap(envelope: [u8]) -> [u8] fails ReadError {
  rest = envelope.strip_prefix(header) else fail :unknown_format
  checksum = rest.le64(0) else fail :damaged
  contents = rest[checksum_size..]
  if xxh.xxh64(contents) != checksum { fail :damaged }

  contents
}
