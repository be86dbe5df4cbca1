// The versions of pages that a scan may read. Each counts as a page of its own.
import bitset { BitSet }
import ./revisions { Move }

// A page as it is in the revisions from `since` up to `until`.
pub data Version { page: Size, since: Size = 0, until: Int = Int.max_value() }

pub fn Version.is_in(self, revision: Size) -> Bool { @since <= revision < @until }

// Other code knows a version by its slot, which is its position in the list.
pub type Versions {
  pub readonly list: List<Version>,
  firsts: List<Size>,  // where each page's versions begin, and then where the last one's end
  pub unreadable: BitSet = BitSet.new(),  // the slots that the scan passes over
}
  // They're in order, and no revision has two versions of a page.
  claim are_apart(@list)

spec fn are_apart(versions: [Version]) -> Bool {
  every j in 0..versions.size {
    every i in 0..j {
      versions[i].page < versions[j].page
        or versions[i].page == versions[j].page and versions[i].until <= versions[j].since
    }
  }
}

spec fn are_in_order(moves: [Move]) -> Bool {
  every j in 0..moves.size {
    every i in 0..j {
      moves[i].page < moves[j].page
        or moves[i].page == moves[j].page and moves[i].since <= moves[j].since
    }
  }
}

spec fn stays_put(version: Version, moves: [Move]) -> Bool {
  every move in moves {
    move.page != version.page or not version.since < move.since < version.until
  }
}

// Each page that's needed has one version, and another for each time that it moves.
pub fn Versions.new(page_count: Size, needed: BitSet, moves: [Move]) -> Versions {
  // No two revisions share a version if the page moved between them.
  claim if are_in_order(moves) {
    every version in result.list { stays_put(version, moves) }
  }

  var list = List<Version>(), firsts = List.filled(page_count + 1, Size(0)), next = 0
  list.reserve_exact(needed.count() + moves.size)
  for page in 0..page_count {
    if needed.has(page) {
      var since: Size = 0
      while moves.get(next) is some(move) and move.page <= page {
        invariant 0 <= next <= moves.size and every at in 0..next {
          moves[at].page < page or moves[at].page == page and moves[at].since <= since
        }

        invariant if are_in_order(moves) {
          every version in list { stays_put(version, moves) }
        }

        if move.page == page and move.since > since {
          list.push(Version { page, since, until: move.since })
          since = move.since
        }

        next += 1
      }

      list.push(Version { page, since })
    }

    firsts[page + 1] = list.size
  }

  Versions { list, firsts }
}

// Returns the first slot that isn't of an earlier page.
pub fn Versions.first_from(self, page: Size) -> Size { @firsts[page] }

pub fn Versions.slot_of(self, page: Size, revision: Size) -> Size {
  claim @list.get(result) is some(version) and version.page == page and version.is_in(revision)

  var slot = @firsts[page]
  while not @list[slot].is_in(revision) { slot += 1 }
  if @list[slot].page != page { panic("a page that's needed has a version in each revision") }
  slot
}
