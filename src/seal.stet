// Puts a mark and a checksum in front of the notebook's bytes, so that damage to them shows.
part proofs/seal

import bytes
import crc
import ./notebook { Notebook }

const mark: [u8; 2] = ['m', 'i']

// Notebooks from before there were checksums all begin with this. Both of its bytes differ from the
// mark's, so that one damaged byte can't make a sealed notebook pass for an older one.
const older_start: [u8; 2] = [0x81, 0x2f]

// The mark, and then a CRC-32 of all that follows.
const header_size = 6

pub fn encode(notebook: Notebook) -> List<u8> {
  body = bytes.encode(notebook)
  var contents = copy mark[..]
  contents.put_be32(crc.crc32(0, body))
  contents + body
}

// Returns none if it's damaged, or isn't a notebook.
pub fn decode(contents: [u8]) -> Notebook? {
  if contents.starts_with(older_start) { return bytes.try_decode<Notebook>(contents) }
  if not is_intact(contents) { return none }
  bytes.try_decode<Notebook>(contents[header_size..])
}

fn is_intact(contents: [u8]) -> Bool {
  contents.starts_with(mark)
    and contents.be32(mark.size) is some(checksum)
    and checksum == crc.crc32(0, contents[header_size..])
}
