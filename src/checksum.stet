// Everything that is saved ends with a checksum, which also covers where it was saved.
must only panic explicitly

import crc

pub const size = 4

// A file holds something other than what was saved in it.
pub data Damaged { file: Text }

pub Damaged is Shown {
  fn text(self) -> LogLine { "{@file} is damaged" }
}

fn checksum(contents: [u8], place: Size) -> u32 {
  crc.crc32c(crc.crc32c(0, u64(place).le_bytes()), contents)
}

pub spec fn sealed_form(contents: [u8], place: Size) -> [u8] {
  contents + checksum(contents, place).le_bytes()
}

pub spec fn is_sealed(sealed: [u8], place: Size) -> Bool {
  sealed.size >= size and sealed == sealed_form(sealed[..sealed.size - size], place)
}

pub fn seal(contents: [u8], place: Size) -> List<u8> {
  claim result == sealed_form(contents, place) and is_sealed(result, place)
  claim result.size == contents.size + size

  concat([contents, checksum(contents, place).le_bytes()])
}

// Returns the contents, or none unless they were sealed for this place and haven't changed since.
pub fn unseal(sealed: [u8], place: Size) -> [u8]? {
  claim if result is some(contents) { contents.size == sealed.size - size }
  claim if result is some(contents) { sealed == sealed_form(contents, place) }
  claim if is_sealed(sealed, place) { result == sealed[..sealed.size - size] }

  contents = try sealed.slice(0, sealed.size - size)
  if sealed.load_le32(contents.size) == checksum(contents, place) { contents } else { none }
}

test "sealed bytes only read back unchanged, and in place" (contents: List<u8>, position: u16) {
  var sealed = seal(contents, 7)
  expect unseal(sealed, 7) == contents[..]
  expect unseal(sealed, 8) is none
  sealed[Int(position) % sealed.size] ^= 1
  expect unseal(sealed, 7) is none
}

expect unseal([0, 0, 0], 0) is none
expect unseal(List.filled(4096, u8(0)), 0) is none
