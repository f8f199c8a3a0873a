// What's put around a save's contents, so that damage to it is seen. Numbers are big-endian.
//
//     8 bytes   "METRHIST"
//     4 bytes   the format's version
//     8 bytes   the size of the whole save
//     the contents
//     4 bytes   the CRC-32 of all that's before it

import crc { crc32, crc32_of, crc32_shows_change }

const magic = "METRHIST"
const header_size = 20

// Users keep their saves. A change to the format needs a new version, and a reader for this one.
const version: u32 = 1

pub type Unreadable = not_a_save | unknown_version(Int) | wrong_size | damaged | impossible

pub Unreadable is Shown {
  fn text(self) -> Text {
    match self {
      :not_a_save => "it doesn't begin as a save does"
      :unknown_version(found) => "its format has the unknown version {found}"
      :wrong_size => "it's cut short or lengthened"
      :damaged => "its checksum is wrong"
      :impossible => "no history could have written its contents"
    }
  }
}

// Whether the bytes have their own size and checksum.
pub spec fn is_intact(save: [u8]) -> Bool {
  save.size >= header_size + 4
    and big_endian(save[12..header_size]) == save.size
    and big_endian(save[save.size - 4..]) == crc32_of(0, save[..save.size - 4])
}

pub proof fn a_wrong_size_is_seen(save: [u8], size: Int, more: [u8]) {
  require is_intact(save), 0 <= size < save.size, more.size > 0

  claim not is_intact(save[..size]) and not is_intact(save + more)
}

pub proof fn a_changed_byte_is_seen(save: [u8], at: Int, byte: u8) {
  require is_intact(save), 0 <= at < save.size, byte != save[at]

  claim not is_intact(save.with_item_at(at, byte))

  end = save.size - 4
  if at < end { crc32_shows_change(0, save[..end], at, byte) }
}

pub fn seal(contents: [u8]) -> List<u8> {
  claim is_intact(result)

  size = header_size + contents.size + 4
  var save = List<u8>()
  save.reserve(size)
  save.extend(magic)
  save.put_be32(version)
  save.put_be64(u64(size))
  save.extend(contents)
  save.put_be32(crc32(0, save))
  save
}

// Returns the contents.
pub fn unseal(save: [u8]) -> [u8] fails Unreadable {
  claim if succeeds { is_intact(save) }

  if not save.starts_with(magic) { fail :not_a_save }
  found = save.be32(8) else fail :wrong_size
  if found != version { fail :unknown_version(found) }

  end = save.size - 4
  if end < header_size or save.be64(12) != u64(save.size) { fail :wrong_size }
  if save.be32(end) != crc32(0, save[..end]) { fail :damaged }
  save[header_size..end]
}
