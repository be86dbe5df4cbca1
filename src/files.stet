// A database's folder, and the checksummed files in it.
//
// Bulk data goes in block files, and a block is never changed. Blocks only count once a small file
// that's replaced whole refers to them, so a crash can't leave half of a change.
import bytes { Anywhere, Bytes }
import crc
import file_changes
import io

// Stored bytes aren't the ones that were written.
pub data Damaged { file: Text }

// The database that a command began on is no longer in its folder.
pub data Replaced {}

// It holds its folder open and has no path, so it stays the same database if that's moved.
pub type Database {
  pub readonly folder: io.Folder,
  // A folder can also be emptied and filled again. No command replaces locks/, so that tells one
  // database from the next, and holding it open keeps another from getting its inode.
  own_locks: io.Folder?,
}

pub const locks_folder = "locks"

// Returns none if there's no folder there.
pub fn Database.at(path: Path) -> Database? {
  folder = io.Folder.open_to_edit(path) catch io.Error { reason: :missing | :not_folder, .. } {
    return none
  }

  Database.of(folder)
}

// Makes any of its folders that are missing.
pub fn Database.make(path: Path) -> Database {
  folder = io.Folder.open_or_create(path)
  for area in Area.all { folder.make_folders(area.name) }
  folder.make_folders(locks_folder)
  Database.of(folder)
}

fn Database.of(take folder: io.Folder) -> Database {
  // A copy that lacks it can still be read.
  own_locks = some(folder.subfolder(locks_folder)) catch io.Error { reason: :missing, .. } { none }
  Database { folder, own_locks }
}

// If this succeeds, all that has been found in the folder so far was this database's.
fn Database.check_not_replaced(self) {
  is_same = match (@own_locks?.stat(), @folder.stat(locks_folder)) {
    (some(own), some(found)) => own.is_same_file(found)
    (none, none) => true
    else => false
  }

  if not is_same { fail Replaced {} }
}

// Every change and every lock goes through one of these, so none can reach another database.
pub fn Database.subfolder(self, name: Str) -> io.Folder {
  found = @folder.subfolder(name)
  @check_not_replaced()
  found
}

// Replaces a file whole, so a reader needs no lock, and a crash leaves the old file or the new. The
// caller has to keep all others from saving it.
pub fn Database.save<T: Bytes<Anywhere>>(self, name: Str, value: T) {
  @stage(name, value)
  @publish(name)
  @sync()
}

// Does the first part of a save. The file itself doesn't change yet.
pub fn Database.stage<T: Bytes<Anywhere>>(self, name: Str, value: T) {
  claim if succeeds {
    io.Folder.stage returned _ and after io.Folder.stage(_, _, _, written) returned _ {
      io.Folder.sync(_, written) returned _
    }
  }

  (drafts, draft) = (@subfolder(locks_folder), "{name}.next")
  if drafts.exists(draft) { drafts.remove(draft, durable: false) }

  // Only the draft's bytes have to be durable, and not its name.
  @folder.stage(name, stored_form(value), draft, durable: false, drafts: drafts)
  drafts.sync(draft)
}

// Puts what was staged in the file's place. A power cut may undo that until `sync`.
pub fn Database.publish(self, name: Str) {
  @subfolder(locks_folder).rename("{name}.next", name, durable: false, into: @folder)
}

// Makes durable the files that have been saved or published, by anyone.
pub fn Database.sync(self) { @folder.sync() }

fn stored_form<T: Bytes<Anywhere>>(value: T) -> List<u8> {
  var stored = List.filled(4, u8(0))
  bytes.encode_to(value, edit stored)
  stored.store_le32(0, crc.crc32c(0, stored[4..]))
  stored
}

pub fn Database.read<T: Bytes<Anywhere> + Owned>(self, name: Str) -> T {
  stored = @folder.read(name)
  @check_not_replaced()
  checksum = stored.le32(0) else fail Damaged { file: name }
  decode<T>(stored[4..], checksum) else fail Damaged { file: name }
}

pub fn Database.has(self, name: Str) -> Bool {
  exists = @folder.exists(name)
  @check_not_replaced()
  exists
}

// The folders that hold block files.
pub type Area = pages | indexes | findings

// Where a block is. The checksum is here and not in the block, so that it also catches a whole
// block or file that's in the wrong place.
pub data Extent { area: Area, file: Int, offset: Size, size: Size, checksum: u32 }

pub fn Extent.of(area: Area, file: Int, offset: Size, block: [u8]) -> Extent {
  Extent { area, file, offset, size: block.size, checksum: crc.crc32c(0, block) }
}

// Adds a block to the file that has this number.
pub fn write_block(edit writer: file_changes.Writer, area: Area, file: Int, block: [u8]) -> Extent {
  offset = writer.position()
  writer.add(block)
  Extent.of(area, file, offset, block)
}

pub fn Database.open_to_write(self, area: Area, file: Int, create: Bool = true) -> io.File {
  @subfolder(area.name).open_to_write("{file}", create)
}

pub fn Database.remove(self, area: Area, file: Int, durable: Bool = true) {
  @subfolder(area.name).remove("{file}", durable)
}

// Updates and deletes add all of their blocks to one file of pages, whose number no load can have.
pub const changes_file = -1

pub fn write_change(edit writer: file_changes.Writer, block: [u8]) -> Extent {
  write_block(edit writer, :pages, changes_file, block)
}

pub fn Database.block_files(self, area: Area) -> List<Int> {
  @subfolder(area.name).list_names().filter_map(name => name.to_int())
}

// If this finds another database's file, the extent's checksum tells.
pub fn Database.open(self, extent: Extent) -> io.File { @folder.open(extent.file_name()) }

pub fn Database.read_block<T: Bytes<Anywhere> + Owned>(self, extent: Extent) -> T {
  read_block<T>(@open(extent), extent)
}

pub fn read_block<T: Bytes<Anywhere> + Owned>(file: io.File, extent: Extent) -> T {
  block = file.read_exact(extent.offset, extent.size) else fail extent.damage()
  decode<T>(block, extent.checksum) else fail extent.damage()
}

// Blocks in memory, laid end to end.
pub data Blocks { bytes: List<u8> = [], bounds: List<Size> = [0] }

pub fn Blocks.count(self) -> Int { @bounds.size - 1 }

pub fn Blocks.get(self, at: Int) -> [u8] { @bytes[@bounds[at]..@bounds[at + 1]] }

// Makes a block of the bytes that have been added since the last one.
pub fn Blocks.end_block(edit self) { @bounds.push(@bytes.size) }

pub fn Blocks.checksums(self) -> List<u32> {
  List.filled_by(@count(), at => crc.crc32c(0, @get(at)))
}

// Adds these blocks of one file, with one read for each run of neighbors. If one is damaged, those
// before it have been added.
pub fn Blocks.read(edit self, file: io.File, extents: [Extent]) {
  @bytes.reserve(extents.sum(extent => Int(extent.size)))
  var first = 0
  for last, extent in extents {
    end = extent.offset + extent.size
    if extents.get(last + 1) is some(next) and next.offset == end { continue }

    read_up_to(file, extents[first].offset, end - extents[first].offset, edit @bytes)
    for block in extents[first..last + 1] {
      from = @bounds[@count()]
      stored = @bytes.slice(from, from + block.size) else fail block.damage()
      if crc.crc32c(0, stored) != block.checksum { fail block.damage() }
      @bounds.push(from + block.size)
    }

    first = last + 1
  }
}

// On some disks `read_at` passes each read to another thread, which costs more than copying this
// much. A scan of a table with scattered changes makes thousands of such small reads.
const max_direct_bytes = 64 << 10

// Adds this many bytes to `out`, or fewer if the file ends first.
fn read_up_to(file: io.File, offset: Size, size: Int, edit out: List<u8>) {
  if size <= max_direct_bytes and file.read_exact(offset, size) is some(whole) {
    return out.extend(whole)
  }

  start = out.size
  out.grow_by(size, 0)
  count = file.read_at(offset, edit out[start..])
  out.truncate(start + count)
}

// Where some blocks are that lie end to end in a file. `bounds` count from `offset`.
pub data Shelf { area: Area, file: Int, offset: Size, bounds: List<Size>, checksums: List<u32> }

pub Shelf is Bytes { is_saved = true }

pub fn Shelf.empty(area: Area, file: Int, offset: Size) -> Shelf {
  Shelf { area, file, offset, bounds: [0], checksums: [] }
}

pub fn Shelf.add(edit self, size: Size, checksum: u32) {
  @bounds.push(@bounds[@checksums.size] + size)
  @checksums.push(checksum)
}

pub fn Shelf.extent(self, at: Int) -> Extent {
  (start, end) = (@bounds[at], @bounds[at + 1])
  Extent {
    area: @area,
    file: @file,
    offset: @offset + start,
    size: end - start,
    checksum: @checksums[at],
  }
}

fn Extent.file_name(self) -> Text { "{@area.name}/{@file}" }

fn Extent.damage(self) -> Damaged { Damaged { file: @file_name() } }

fn decode<T: Bytes<Anywhere> + Owned>(encoded: [u8], checksum: u32) -> T? {
  if crc.crc32c(0, encoded) != checksum { return none }
  bytes.try_decode<T>(encoded)
}
