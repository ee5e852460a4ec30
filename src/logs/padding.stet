// A power cut may leave the rest of a file as zeros, or as erased flash. That's its padding.
must only panic explicitly

// The size of a log without its padding, which is any run of 0x00 and 0xFF at its very end.
pub spec fn unpadded_size(log: [u8]) -> Int {
  claim 0 <= result <= log.size
  claim every at in result..log.size { log[at] is 0x00 | 0xff }
  claim result == 0 or log[result - 1] is not 0x00 | 0xff

  if log.last() is some(0x00 | 0xff) { unpadded_size(log[..log.size - 1]) } else { log.size }
}

// However much padding a log is given, the same bytes are left.
pub proof fn padding_changes_nothing(log: [u8], padding: [u8]) {
  require every byte in padding { byte is 0x00 | 0xff }
  claim (log + padding)[..unpadded_size(log + padding)] == log[..unpadded_size(log)]
}

pub fn trim(log: [u8]) -> [u8] {
  claim result == log[..unpadded_size(log)]

  last = log.find_last_where(byte => byte != 0x00 and byte != 0xff) else return []
  log[..=last]
}
