// Files that begin with a hash of the rest. Otherwise damage could pass for a revision.
import sha256

const hash_size = 32

pub fn wrap(body: [u8]) -> List<u8> { concat([sha256.sha256(body), body]) }

// Returns none if the file is damaged.
pub fn unwrap(contents: [u8]) -> [u8]? {
  hash = try contents.slice(0, hash_size)
  body = contents[hash_size..]
  if hash == sha256.sha256(body) { body } else { none }
}
