// The table as it was after some number of updates and deletes, and where its pages were then.
//
// A change never overwrites a page. It adds a new version to the file of changes, and then a patch
// that says where that is. So whoever keeps a revision can read the table as it was for good.
import bitset { BitSet }
import bytes { Bytes }
import io
import ./files { Damaged, Database, Extent }

// Each patch is for this many page numbers, and is known by the first of them.
pub const patch_pages = 512

pub fn patch_start(page: Size) -> Size { page - page % patch_pages }

// A page that's in no patch is as it was loaded.
pub data Revision { number: Size = 0, patches: Map<Size, Extent> = Map() }

// Has all of its pages that have changed since they were loaded, and not only the latest to change.
pub data Patch { pages: List<Extent?> }

pub Patch is Bytes { is_saved = true }

pub fn Revision.patch(self, database: Database, start: Size) -> Patch {
  extent = @patches.get(start) else return Patch { pages: List.filled(patch_pages, none) }
  database.read_block<Patch>(extent)
}

// Where a version of a page is.
pub type Place =
  | loaded
  | rewritten(Extent)
  // Nobody knows, because of what's wrong with its patch.
  | damaged(Damaged)
  | unreadable(io.Error)

pub fn Place.extent(self) -> Extent? {
  if self is :rewritten(extent) { extent } else { none }
}

// This is the same for places that can be read together.
pub fn Place.source(self) -> (Bool, Bool) { (self is :loaded, self is :rewritten(_)) }

fn places_in(database: Database, patch: Extent) -> List<Place> {
  found = database.read_block<Patch>(patch) catch failure {
    return List.filled(patch_pages, match failure {
      Damaged(damage) => Place.damaged(damage)
      io.Error(error) => Place.unreadable(error)
    })
  }

  found.pages.map(page => if page is some(extent) { Place.rewritten(extent) } else { Place.loaded })
}

// A page is in this place from the revision `since` on, until its next move.
pub data Move { page: Size, since: Size, place: Place }

// Some pages of one revision.
pub data Need { revision: read Revision, pages: read BitSet }

// How some revisions differ, in the pages that are needed of them. It says nothing of any others.
pub type History {
  pub readonly moves: List<Move>,  // in order of page, and then of revision
}

// A patch that can't be read only matters to those who need it, so it's no failure here.
pub fn History.read(database: Database, take needs: List<Need>) -> History {
  needs.sort_by(need => need.revision.number)
  newest = needs.last() else return History { moves: [] }

  var moves = List<Move>()
  for start in newest.revision.patches.keys().sorted() {
    concerned = needs.filter(need => need.pages.count_in(start, start + patch_pages) > 0)
    moves.append(moves_under(database, start, concerned))
  }

  History { moves }
}

// Compares each revision's patch with the one before it.
fn moves_under(database: Database, start: Size, needs: [Need]) -> List<Move> {
  var moves = List<Move>(), places = List.filled(patch_pages, Place.loaded)
  for at, need in needs {
    extent = need.revision.patches.get(start) else continue
    if at > 0 and needs[at - 1].revision.patches.get(start) == extent { continue }

    since = if at == 0 { 0 } else { need.revision.number }
    earlier = replace(edit places, places_in(database, extent))
    for offset, place in places {
      if place != earlier[offset] { moves.push(Move { page: start + offset, since, place }) }
    }
  }

  moves.sort_by(move => move.page)
  moves
}

pub fn History.place(self, page: Size, revision: Size) -> Place {
  after = @moves.partition_point(move => (move.page, move.since) <= (page, revision))
  if @moves.get(after - 1) is some(last) and last.page == page { last.place } else { :loaded }
}
