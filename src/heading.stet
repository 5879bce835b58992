// A heading is the payload of section 0, and says what the other sections have to add up to:
//
//   8 bytes   the file's size, lowest byte first
//   16 bytes  the first half of the file's SHA-256
//   the rest  the file's name

must not panic

import crc
import sha256
import ./section { BlockId, full_size, max_number, max_payload }

const size_size = 8
const digest_size = 16
const name_at = size_size + digest_size
const max_name = max_payload - name_at

pub type FileSize = Int where 0 <= it <= max_number * full_size
pub type Digest = [u8; digest_size]

// The name comes from a stranger, so it may be anything.
pub data Heading { size: FileSize, digest: Digest, name: List<u8> } where name.size <= max_name

// A name is cut if it's too long, which few file systems allow.
pub fn Heading.new(size: FileSize, digest: Digest, name: [u8]) -> Heading {
  Heading { size, digest, name: copy name[..min(name.size, max_name)] }
}

pub fn digest_of(hash: sha256.Sha256) -> Digest {
  var digest = [u8(0); digest_size]
  digest.copy_from(hash.digest()[..digest_size])
  digest
}

pub fn Heading.payload(self) -> List<u8> {
  claim result.size <= max_payload
  claim parse(result) == self

  var payload = List<u8>()
  payload.put_le64(u64(@size))
  payload.extend(@digest)
  payload.extend(@name)
  payload
}

pub fn parse(payload: [u8]) -> Heading? {
  if not (name_at <= payload.size <= max_payload) { return none }
  var digest = [u8(0); digest_size]
  digest.copy_from(payload[size_size..name_at])
  Heading { size: try FileSize.of(try payload.le_i64(0)), digest, name: copy payload[name_at..] }
}

// The id depends only on the file, so lines that are sent again later join the same block.
pub fn Heading.block_id(self) -> BlockId { BlockId(crc.crc32(0, @payload())) }
