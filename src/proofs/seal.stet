// The proofs that a sealed notebook reads back as it was, and not at all if a byte has changed.
part of seal

pub proof fn reads_back(notebook: Notebook) { claim decode(encode(notebook)) == notebook }

pub proof fn any_changed_byte_shows(notebook: Notebook, damaged: [u8], at: Size, byte: u8) {
  require at < encode(notebook).size and byte != encode(notebook)[at]
  require damaged == encode(notebook).with_item_at(at, byte)
  claim decode(damaged) is none

  if at >= header_size {
    crc.crc32_shows_change(0, encode(notebook)[header_size..], at - header_size, byte)
  }
}
