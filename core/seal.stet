// What's put around a save's contents, so that damage to it is seen. Numbers are big-endian.
//
//     8 bytes   "METRHIST"
//     4 bytes   the format's version
//     8 bytes   the size of the whole save
//     the contents
//     4 bytes   the CRC-32 of all that's before it

import crc

const magic = "METRHIST"
const header_size = 20

// Users keep their saves. A change to the format needs a new version, and a reader for this one.
const version: u32 = 1

pub type Unreadable = not_a_save | unknown_version(Int) | wrong_size | damaged | impossible

pub Unreadable is Shown {
  fn text(self) -> Text {
    match self {
      :not_a_save => "it doesn't begin as a save does"
      :unknown_version(found) => "its format has the unknown version {found}"
      :wrong_size => "it's cut short or lengthened"
      :damaged => "its checksum is wrong"
      :impossible => "no history could have written its contents"
    }
  }
}

pub fn seal(contents: [u8]) -> List<u8> {
  size = header_size + contents.size + 4
  var save = List<u8>()
  save.reserve(size)
  save.extend(magic)
  save.put_be32(version)
  save.put_be64(u64(size))
  save.extend(contents)
  save.put_be32(crc.crc32(0, save))
  save
}

// Returns the contents.
pub fn unseal(save: [u8]) -> [u8] fails Unreadable {
  if not save.starts_with(magic) { fail :not_a_save }
  found = save.be32(8) else fail :wrong_size
  if found != version { fail :unknown_version(found) }

  end = save.size - 4
  if end < header_size or save.be64(12) != u64(save.size) { fail :wrong_size }
  if save.be32(end) != crc.crc32(0, save[..end]) { fail :damaged }
  save[header_size..end]
}
