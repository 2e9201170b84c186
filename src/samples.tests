// Helpers that several modules' tests share.
import crc

// Turns digits into bits, in the order that they're written. Spaces are only for the reader.
pub fn bits(digits: Str) -> List<u8> {
  var bytes = List<u8>()
  for at, digit in digits.replace(" ", "").bytes {
    if at % 8 == 0 { bytes.push(0) }
    if digit == '1' { bytes[at / 8] |= u8(1) << (at % 8) }
  }

  bytes
}

pub fn with_checksum(bytes: [u8]) -> List<u8> { concat([bytes, crc.crc32(0, bytes).le_bytes()]) }

// Builds a pack from the digits of a short front and of a body.
pub fn pack_of(front: Str, body: Str) -> List<u8> {
  with_checksum(concat(["TMU1", [u8(bits(front).size)], bits(front), bits(body)]))
}
