// A page is the unit that the scan reads: some consecutive rows, packed.
//
// Each load writes its pages to one file. After every few hundred comes a shelf that says where
// they are, and the catalog only has to say where the shelves are.
import bytes { Bytes }
import file_changes { Writer }
import io
import ./files { Blocks, Database, Extent, Shelf }
import ./legacy_layout
import ./revisions { Place }

// Pages are only ever added, and a row stays on its page until it's deleted.
pub data ShelfPlace { first_page: Size, page_count: Size, extent: Extent }

// Where a table's pages were loaded. Those in the legacy layout come before all others.
pub data Pages { legacy: [Extent], shelves: [ShelfPlace] }

pub fn Pages.count(self) -> Size {
  last = @shelves.last() else return @legacy.size
  last.first_page + last.page_count
}

// Adds a block for each of these pages. If one is damaged, those before it have been added.
pub fn Pages.read(self, database: Database, wanted: [(Size, Place)], edit blocks: Blocks) {
  for near in wanted.chunks_by(
    ((page, _)) => @shelves.partition_point(place => place.first_page <= page)
  ) {
    // Loaded and rewritten pages may take turns, so both files stay open.
    var changes: io.File? = none, load: (io.File, Shelf)? = none
    for run in near.chunks_by(((_, place)) => place.source()) {
      match run[0].1 {
        :damaged(damage) => fail damage
        :unreadable(error) => fail error
        :loaded => @read_loaded(database, run.map(((page, _)) => page), edit load, edit blocks)
        :rewritten(first) => {
          file = changes.take() else database.open(first)
          blocks.read(file, run.filter_map(((_, place)) => place.extent()))
          changes = file
        }
      }
    }
  }
}

// The pages have to be on one shelf, which is left in `open`, or else all in the legacy layout.
fn Pages.read_loaded(
  self,
  database: Database,
  numbers: [Size],
  edit open: (io.File, Shelf)?,
  edit blocks: Blocks,
) {
  if numbers[0] < @legacy.size {
    for number in numbers {
      database.read_block<legacy_layout.Page>(@legacy[number]).rows().pack(edit blocks.bytes)
      blocks.end_block()
    }

    return
  }

  place = @shelf_of(numbers[0])
  (file, shelf) = open.take() else place.open(database)
  blocks.read(file, numbers.map(number => shelf.extent(number - place.first_page)))
  open = (file, shelf)
}

fn ShelfPlace.open(self, database: Database) -> (io.File, Shelf) {
  file = database.open(@extent)
  shelf = files.read_block<Shelf>(file, @extent)
  (file, shelf)
}

fn Pages.shelf_of(self, page: Size) -> ShelfPlace {
  @shelves[@shelves.partition_point(place => place.first_page <= page) - 1]
}

// Returns the first page that was loaded with this one. The legacy layout counts as one load.
pub fn Pages.load_start(self, page: Size) -> Size {
  if page < @legacy.size { 0 } else { @shelf_of(page).extent.file }
}

// Returns where the pages begin and end that may be fetched together with this one.
pub fn Pages.around(self, page: Size) -> (Size, Size) {
  if page < @legacy.size { return (page, page + 1) }
  place = @shelf_of(page)
  (place.first_page, place.first_page + place.page_count)
}

const shelf_pages = 512

// Writes the file of a load, which is named after its first page.
pub unique type PageWriter {
  writer: Writer,
  shelf: Shelf,
  next_page: Size,
  places: List<ShelfPlace> = [],
}

pub fn PageWriter.new(take writer: Writer, first_page: Size) -> PageWriter {
  PageWriter { writer, shelf: Shelf.empty(:pages, first_page, 0), next_page: first_page }
}

pub fn PageWriter.add(edit self, pages: Blocks) {
  checksums = pages.checksums()
  var start = 0
  while start < pages.count() {
    end = min(pages.count(), start + shelf_pages - @shelf.checksums.size)
    @writer.add(pages.bytes[pages.bounds[start]..pages.bounds[end]])
    for at in start..end { @shelf.add(pages.get(at).size, checksums[at]) }
    if @shelf.checksums.size == shelf_pages { @end_shelf() }
    start = end
  }
}

fn PageWriter.end_shelf(edit self) {
  page_count = @shelf.checksums.size
  extent = files.write_block(edit @writer, :pages, @shelf.file, bytes.encode(@shelf))
  @places.push(ShelfPlace { first_page: @next_page, page_count, extent })
  @next_page += page_count
  @shelf = Shelf.empty(:pages, @shelf.file, @writer.position())
}

// Gives the writer back, with the places of the shelves that it wrote.
pub fn PageWriter.finish(take self) -> (Writer, List<ShelfPlace>) {
  if not @shelf.checksums.is_empty() { @end_shelf() }
  (take @writer, take @places)
}
