// Fetches one sheet's pages, and gives them to the queries that are waiting for them.
import io
import ./crowd { Crowd, Served }
import ./files { Blocks, Damaged, Database }
import ./pages { Pages }
import ./revisions { History }
import ./rows { Packed }
import ./scheduler { Read }
import ./sheet { Sheet }
import ./versions { Version }

// What came of the first `page_count` reads of a sheet.
pub data Serving {
  page_count: Int,
  served: Served,
  damage: Damaged?,                // set if the page after those is damaged
  unreadable: Unreadable? = none,  // if this is set, none were served
}

pub data Unreadable { version: Version, error: io.Error }

// Serves as many of the reads as it can, stopping at a damaged page or short of `max_bytes`. It
// serves none if a page can't be read.
pub fn serve(
  database: Database,
  pages: Pages,
  history: History,
  crowd: Crowd,
  reads: [Read],
  max_bytes: Int,
) -> Serving {
  // The pages are read once, and only served again if what was found in them was too large to keep.
  claim Pages.read.calls.size <= 1
  claim before Crowd.serve {
    every Crowd.serve returned served { served is none }
  }

  var blocks = Blocks {}, damage: Damaged? = none
  wanted =
    reads.map(read => (read.version.page, history.place(read.version.page, read.version.since)))

  // Any other failure may pass, so it leaves the page's queries waiting.
  pages.read(database, wanted, edit blocks) catch failure {
    match failure {
      Damaged(found) => damage = found
      io.Error(error) => {
        unreadable = Unreadable { version: reads[blocks.count()].version, error }
        return Serving { page_count: 0, served: Served {}, damage: none, unreadable }
      }
    }
  }

  var page_count = blocks.count()
  while page_count > 0 {
    sheet = Sheet(List.filled_by(page_count, at => Packed.of(blocks.get(at))))
    limit = if page_count == 1 { Int.max_value() } else { max_bytes }
    if crowd.serve(sheet, reads[..page_count], limit) is some(served) {
      return Serving { page_count, served, damage }
    }

    (page_count, damage) = (page_count / 2, none)
  }

  Serving { page_count, served: Served {}, damage }
}
