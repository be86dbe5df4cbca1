// What a database's table consists of.
import bytes { Bytes }
import ./files { Area, Damaged, Database, Extent }
import ./index { Index }
import ./locks
import ./pages { Pages, ShelfPlace }
import ./progress { Progress }
import ./refusal { Refusal }
import ./revisions { Revision }
import ./schema { Schema }

const file_name = "catalog"

pub type PageRows = Int where it >= 1, "has to be at least 1"

pub data Catalog {
  schema: Schema,
  page_rows: PageRows,
  row_count: Int = 0,
  legacy_pages: List<Extent> = [],  // any that it has in the legacy layout
  indexes: List<Index> = [],
  shelves: List<ShelfPlace> = [],
  revision: Revision = Revision {},
  changes_size: Size = 0,  // how much of the file of changes counts
}

pub Catalog is Bytes {
  is_saved = true
  legacy_pages as "pages"
}

pub fn Catalog.new(take schema: Schema, indexed: [Text], page_rows: PageRows) -> Catalog {
  var indexes = List<Index>()
  for name in indexed {
    column = schema.find(name)
      else fail Refusal { message: "there's no column named {name} to index" }
    indexes.push_unique(Index { column })
  }

  Catalog { schema, page_rows, indexes }
}

pub fn create(database: Database, empty: Catalog) {
  locks.create(database)
  _lock = locks.for_table(database)
  if database.has(file_name) { fail Refusal { message: "there's already a database there" } }
  progress.check_unused(database)
  check_no_block_files(database)
  progress.create(database)
  empty.save(database)  // This comes last, since the database exists once its catalog does.
}

// A database replaces or removes any numbered file in these folders that it doesn't refer to.
fn check_no_block_files(database: Database) {
  for area in Area.all {
    if database.block_files(area).first() is some(file) {
      fail Refusal { message: "that folder already has a file {area.name}/{file}" }
    }
  }
}

pub fn open_database(path: Path) -> Database {
  if Database.at(path) is some(database) and database.has(file_name) { return database }
  fail Refusal { message: "there's no database there" }
}

pub fn Catalog.pages(self) -> Pages { Pages { legacy: @legacy_pages, shelves: @shelves } }

// An index is sorted in memory, so a long load writes it in runs of about this many rows. A change
// finds a page's run by this too, so it has to stay as it is for the databases that exist.
const max_run_rows = 1 << 18

pub fn Catalog.run_pages(self) -> Int { max_run_rows.ceil_div(@page_rows) }

// Returns the first page of those that are indexed in one run with this one.
pub fn Catalog.run_start(self, page: Size) -> Size {
  page - (page - @pages().load_start(page)) % @run_pages()
}

pub fn Catalog.read(database: Database) -> Catalog { database.read<Catalog>(file_name) }

// A copy of a folder that was in use may have a catalog that's older than its record.
pub fn Catalog.check_covers(self, record: Progress) {
  page_count = @pages().count()
  if record.position > page_count
      or record.waiters.any(waiter => waiter.pending.first_from(page_count) is not none)
      or record.waiters.any(waiter => waiter.revision.number > @revision.number) {
    fail Damaged { file: file_name }
  }
}

pub fn Catalog.save(self, database: Database) { database.save(file_name, self) }
