// How many pages go in a sheet. Sheets shrink if what's found in them takes too much memory, and
// grow again once there's room.
import cores
import ./catalog { Catalog }
import ./crowd { max_sheet_pages }
import ./scheduler { Read }

// A sheet's unpacked columns should fit in a core's cache.
pub const max_sheet_rows = 20_000

// A sheet of fewer pages than this isn't worth a core of its own.
pub const min_sheet_pages = 16

pub fn most_sheet_pages(catalog: Catalog) -> Int {
  (max_sheet_rows / catalog.page_rows).clamp(1, max_sheet_pages)
}

// A round is the sheets that are served at the same time.
pub type Sizing {
  pub readonly sheet_bytes: Int,  // how much may be found in one sheet
  round_sheets: Int,
  sheet_pages: Int,  // how many pages a sheet may have for now
  most_pages: Int,
}

pub fn Sizing.new(catalog: Catalog, round_bytes: Int) -> Sizing {
  // Each core gets two jobs at a time, counting the save of the batch before.
  round_sheets = 2 * cores.count() - 1
  most_pages = most_sheet_pages(catalog)
  Sizing {
    sheet_bytes: round_bytes / round_sheets,
    round_sheets,
    sheet_pages: most_pages,
    most_pages,
  }
}

pub fn Sizing.round_reads(self) -> Int { @round_sheets * @sheet_pages }

// Shares a round's reads out among its sheets.
pub fn Sizing.cut(self, reads: [Read]) -> List<[Read]> {
  claim result.flat_map(sheet => sheet) == reads

  share = max(reads.size.ceil_div(@round_sheets), min_sheet_pages)
  reads.chunks(min(share, @sheet_pages)).list()
}

// Follows a sheet that was cut short after this many pages.
pub fn Sizing.shrink_to(edit self, page_count: Int) { @sheet_pages = max(page_count, 1) }

// Follows a round whose sheets were all served whole, and of which the largest found this much.
pub fn Sizing.grow_if_room(edit self, largest_bytes: Int) {
  if 4 * largest_bytes < @sheet_bytes { @sheet_pages = min(2 * @sheet_pages, @most_pages) }
}
