// The envelope around a packed score, by which a truncated or damaged file is refused.
//
//   4 bytes   "FUG1"
//   4 bytes   the size of the body, highest byte first
//   4 bytes   the CRC-32 of the body, highest byte first
//   the rest  the body

must not panic

import crc

const magic: [u8; 4] = ['F', 'U', 'G', '1']
pub const header_size = 12
pub const max_body_size = 0xffff_ffff

pub table Refusal | message: Str {
  not_packed      | "it isn't a packed score"
  truncated       | "it's truncated"
  trailing_bytes  | "it has extra bytes after its end"
  wrong_checksum  | "it's damaged: its checksum is wrong"
}

Refusal is Shown {
  fn text(self) -> Text { @message }
}

pub fn seal(body: [u8]) -> List<u8> {
  require body.size <= max_body_size

  var file = List<u8>()
  file.extend(magic)
  file.put_be32(u32(body.size))
  file.put_be32(crc.crc32(0, body))
  file.extend(body)
  file
}

// Returns the size that the whole file has to have, going by its header.
pub fn promised_size(file: [u8]) -> Int {
  require file.size >= header_size

  header_size + Int(file.load_be32(4))
}

// Returns the body.
pub fn open(file: [u8]) -> [u8] fails Refusal {
  claim succeeds == is_whole(file)

  if not magic.starts_with(file.first_items(magic.size)) { fail :not_packed }
  if file.size < header_size or file.size < promised_size(file) { fail :truncated }
  if file.size > promised_size(file) { fail :trailing_bytes }

  body = file[header_size..]
  if crc.crc32(0, body) != file.load_be32(8) { fail :wrong_checksum }
  body
}

// The file has the length and the checksum that its header gives.
pub spec fn is_whole(file: [u8]) -> Bool {
  file.size >= 12
    and file.starts_with("FUG1")
    and file.load_be32(4) == file.size - 12
    and file.load_be32(8) == crc.crc32(0, file[12..])
}

pub proof fn opens_again(body: [u8]) {
  require body.size <= max_body_size

  claim open(seal(body)) == body
}

pub fn truncation_is_refused(body: [u8], kept: Size) -> Bool {
  require body.size <= max_body_size, kept < header_size + body.size

  claim result

  _ = open(seal(body)[..kept]) catch refusal { return refusal is :truncated }
  false
}
