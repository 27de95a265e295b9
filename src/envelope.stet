// The envelope around a packed score, by which a truncated or damaged file is refused.
//
//   4 bytes   "FUG1"
//   4 bytes   the size of the body, highest byte first
//   4 bytes   the CRC-32 of the body, highest byte first
//   the rest  the body

must not panic

import crc

const magic: [u8; 4] = ['F', 'U', 'G', '1']
pub const header_size = 12
pub const max_body_size = 0xffff_ffff

pub table Refusal | message: Str {
  not_packed      | "it isn't a packed score"
  truncated       | "it's truncated"
  trailing_bytes  | "it has extra bytes after its end"
  wrong_checksum  | "it's damaged: its checksum is wrong"
}

Refusal is Shown {
  fn text(self) -> Text { @message }
}

pub fn seal(body: [u8]) -> List<u8> {
  require body.size <= max_body_size

  var file = List<u8>()
  file.extend(magic)
  file.put_be32(u32(body.size))
  file.put_be32(crc.crc32(0, body))
  file.extend(body)
  file
}

// Goes by the header alone, so the file may still be damaged, or cut short even to nothing.
pub fn looks_packed(file: [u8]) -> Bool { magic.starts_with(file.first_items(magic.size)) }

// Returns the body.
pub fn open(file: [u8]) -> [u8] fails Refusal {
  if not looks_packed(file) { fail :not_packed }
  if file.size < header_size { fail :truncated }

  body = file[header_size..]
  promised_size = Int(file.load_be32(4))
  if body.size < promised_size { fail :truncated }
  if body.size > promised_size { fail :trailing_bytes }
  if crc.crc32(0, body) != file.load_be32(8) { fail :wrong_checksum }
  body
}

// The file has the length and the checksum that its header gives.
pub spec fn is_whole(file: [u8]) -> Bool {
  file.size >= 12
    and file.starts_with("FUG1")
    and file.load_be32(4) == file.size - 12
    and file.load_be32(8) == crc.crc32(0, file[12..])
}

pub proof fn opens_again(body: [u8]) {
  require body.size <= max_body_size

  claim open(seal(body)) == body
}

pub fn truncation_is_refused(body: [u8], kept: Size) -> Bool {
  require body.size <= max_body_size, kept < header_size + body.size

  claim result

  _ = open(seal(body)[..kept]) catch refusal { return refusal is :truncated }
  false
}
