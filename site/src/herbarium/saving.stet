// A kept sheet as a file. Reading one tests the claims of every type in it, so a sheet that breaks
// the rules is refused. The checksum at its end catches damage that keeps to them.
import bytes
import crc
import ./collection { Specimen }

pub fn pack(specimen: Specimen) -> List<u8> {
  var saved = bytes.encode(specimen)
  saved.put_le32(crc.crc32(0, saved))
  saved
}

pub fn unpack(saved: [u8]) -> Specimen? {
  if saved.size < 4 { return none }
  body = saved[..saved.size - 4]
  if saved.le32(body.size) != crc.crc32(0, body) { return none }
  bytes.try_decode<Specimen>(body)
}

pub proof fn reads_back(specimen: Specimen) { claim unpack(pack(specimen)) == specimen }
