import io
import system { FakeDisk }
import ./catalog { Catalog }
import ./files { Blocks, Damaged }
import ./rows { Packed, Rows }
import ./samples { pack_pages }
import ./schema { Value }
import ./tables { load_rows, new_table }

with Fs, Disk, FileInfo, FileControl = FakeDisk.new()

// These are in two loads and two patches, which don't end together.
const watched: List<Size> = [0, 1, 510, 511, 512, 513]

type Watched = Int where 0 <= it < 6

// Makes a table in which each page has one row, with the page's number.
fn numbered_table() -> Database {
  database = new_table(["id:int"], [], 1)
  for (start, end) in [(0, 511), (511, 514)] { load_rows(database, start, end, id => "{id}") }
  io.save("db/pages/-1", "")
  database
}

fn add_block(block: [u8]) -> Extent {
  offset = Fs.files["db/pages/-1"].size
  Fs.files["db/pages/-1"].extend(block)
  Extent.of(:pages, files.changes_file, offset, block)
}

// Returns the revisions from the first on, each of which gives a page its own negated number.
fn rewrite(database: Database, pages: [Size]) -> List<Revision> {
  var revision = Revision {}, all: List<Revision> = [Revision {}]
  for page in pages {
    revision.number += 1
    var patch = revision.patch(database, patch_start(page))
    patch.pages[page % patch_pages] =
      add_block(pack_pages([[Value.number(-revision.number)]], 1)[0])
    revision.patches[patch_start(page)] = add_block(bytes.encode(patch))
    all.push(revision)
  }

  all
}

fn history_of(database: Database, revisions: [Revision]) -> History {
  pages = BitSet.of(watched)
  History.read(database, revisions.map(revision => Need { revision, pages }))
}

fn ids_in(blocks: Blocks) -> List<Int> {
  var rows = Rows.empty(1)
  for at in 0..blocks.count() { rows.add_packed(Packed.of(blocks.get(at))) }
  rows.columns[0].keys
}

test "each revision reads as it was, whichever others are needed" (changes: List<(Watched, Bool)>) {
  database = numbered_table()
  revisions = rewrite(database, changes.map(change => watched[change.0]))
    .filter(revision => revision.number == 0 or changes[revision.number - 1].1)
  history = history_of(database, revisions.reversed())
  expect history.moves.size <= changes.size

  for revision in revisions {
    var expected = watched.map(page => Int(page)), blocks = Blocks {}
    for at, change in changes[..revision.number] { expected[change.0] = -(at + 1) }
    wanted = watched.map(page => (page, history.place(page, revision.number)))
    Catalog.read(database).pages().read(database, wanted, edit blocks)
    expect ids_in(blocks) == expected
  }
}

test "a damaged patch harms just the revisions that have it, and just its own pages" {
  database = numbered_table()
  revisions = rewrite(database, [0, 1, 0])
  Fs.files["db/pages/-1"][revisions[2].patches[0].offset] ^= 1
  history = history_of(database, revisions)

  versions: List<(Size, Size)> = [
    (0, 0),
    (0, 1),
    (1, 1),
    (0, 3),
    (1, 3),
    (510, 3),
    (512, 2),
    (0, 2),
  ]
  wanted = versions.map(((page, revision)) => (page, history.place(page, revision)))
  var blocks = Blocks {}
  expect Catalog.read(database).pages().read(database, wanted, edit blocks) fails Damaged {
    file: "pages/-1",
  }

  expect ids_in(blocks) == [0, -1, 1, -3, -2, 510, 512]
}
