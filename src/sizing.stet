// How many pages go in a sheet. Sheets shrink if what's found in them takes too much memory, and
// grow again once there's room.
import cores
import ./catalog { Catalog }
import ./crowd { max_sheet_pages }
import ./scheduler { Read }
import ./serving { Serving }

// A sheet's unpacked columns should fit in a core's cache.
pub const max_sheet_rows = 20_000

// A sheet of fewer pages than this isn't worth a core of its own.
pub const min_sheet_pages = 16

pub fn most_sheet_pages(catalog: Catalog) -> Int {
  (max_sheet_rows / catalog.page_rows).clamp(1, max_sheet_pages)
}

// A round is the sheets that are served at the same time.
pub type Sizing {
  pub readonly sheet_bytes: Int,  // how much may be found in one sheet
  round_sheets: Int,
  sheet_pages: Int,  // how many pages a sheet may have for now
  most_pages: Int,
}

pub fn Sizing.new(catalog: Catalog, round_bytes: Int) -> Sizing {
  // Each core gets two jobs at a time, counting the save of the batch before.
  round_sheets = 2 * cores.count() - 1
  most_pages = most_sheet_pages(catalog)
  Sizing {
    sheet_bytes: round_bytes / round_sheets,
    round_sheets,
    sheet_pages: most_pages,
    most_pages,
  }
}

pub fn Sizing.round_reads(self) -> Int { @round_sheets * @sheet_pages }

// Shares a round's reads out among its sheets.
pub fn Sizing.cut(self, reads: [Read]) -> List<[Read]> {
  claim result.flat_map(sheet => sheet) == reads

  share = max(reads.size.ceil_div(@round_sheets), min_sheet_pages)
  reads.chunks(min(share, @sheet_pages)).list()
}

// Sets the size of later sheets by what came of this round's.
pub fn Sizing.adapt(edit self, sheets: [[Read]], servings: [Serving]) {
  var largest = 0
  for at, serving in servings {
    if serving.page_count < sheets[at].size {
      @sheet_pages = max(serving.page_count, 1)
      return
    }

    largest = max(largest, serving.served.row_bytes)
  }

  if 4 * largest < @sheet_bytes { @sheet_pages = min(2 * @sheet_pages, @most_pages) }
}
