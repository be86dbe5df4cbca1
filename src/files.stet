// A database's folder, and the checksummed files in it.
import bytes { Anywhere, Bytes }
import crc
import io

// Stored bytes aren't the ones that were written.
pub data Damaged { file: Text }

pub type Database { pub folder: Path }

// Replaces a file whole, so a reader needs no lock, and a crash leaves the old file or the new.
pub fn Database.save<T: Bytes<Anywhere>>(self, name: Str, value: T) {
  encoded = bytes.encode(value)
  io.save("{@folder}/{name}", concat([crc.crc32c(0, encoded).le_bytes(), encoded]))
}

pub fn Database.read<T: Bytes<Anywhere> + Owned>(self, name: Str) -> T {
  stored = io.read("{@folder}/{name}")
  checksum = stored.le32(0) else fail Damaged { file: name }
  decode<T>(stored[4..], checksum) else fail Damaged { file: name }
}

pub fn Database.has(self, name: Str) -> Bool { io.exists("{@folder}/{name}") }

fn decode<T: Bytes<Anywhere> + Owned>(encoded: [u8], checksum: u32) -> T? {
  if crc.crc32c(0, encoded) != checksum { return none }
  bytes.try_decode<T>(encoded)
}
