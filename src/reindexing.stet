// Keeps an index true as pages are rewritten.
//
// A query is planned when it's submitted, so only the newest revision needs an index. A change
// replaces just the leaves that it touches, and their run's directory. So a search reads about as
// many leaves as it would if the rows had been loaded that way.
import cores
import file_changes { Writer }
import ./catalog { Catalog }
import ./cells { Cells }
import ./files { Database, Extent }
import ./index { Entries, Index, Leaf, Run, write_edited_run }
import ./ranking
import ./schema { Value }

// How one column of some pages has changed.
pub data Edits { lost: Entries, gained: Entries }

pub fn Edits.new() -> Edits { Edits { lost: Entries {}, gained: Entries {} } }

// A page only loses a value once none of its rows has it.
pub fn Edits.of_page(page: Size, before: Cells, after: Cells) -> Edits {
  var both = copy before
  both.append(after)
  ranked = both.ranked(false)
  (had, has) = (ranked.ranks[..before.keys.size], ranked.ranks[before.keys.size..])
  Edits {
    lost: only_in(had, has, ranked.distinct, page),
    gained: only_in(has, had, ranked.distinct, page),
  }
}

fn only_in(ranks: [u32], others: [u32], distinct: Cells, page: Size) -> Entries {
  var is_only = List.filled(distinct.keys.size, false)
  for rank in ranks { is_only[rank] = true }
  for rank in others { is_only[rank] = false }
  found = List.filled_by(is_only.size, rank => rank).into_filtered(rank => is_only[rank])
  Entries {
    values: distinct.select(found),
    pages: Cells { keys: List.filled(found.size, Int(page)) },
  }
}

pub fn Edits.append(edit self, other: Edits) {
  @lost.append(other.lost)
  @gained.append(other.gained)
}

// An index's runs, while a change edits them. There's one for each load at least, and a change may
// edit them all, so no edit may copy or search the runs of other loads.
pub unique type Runs { by_load: Map<Int, List<Run>> }

pub fn Runs.of(catalog: Catalog, index: Index) -> Runs {
  // A run that doesn't say where it begins is in its load's file.
  by_load = index.runs.group_by(run => {
    if run.first_page is some(first) {
      Int(catalog.pages().load_start(first))
    } else {
      run.directory.file
    }
  })

  Runs { by_load }
}

pub fn Runs.into_list(take self) -> List<Run> {
  var all = List<Run>()
  for _, edit runs in @by_load { all.append(runs.take()) }
  all
}

// Edits the run that begins at `first_page`. Whatever is new goes in the file of changes.
pub fn Runs.apply(
  edit self,
  database: Database,
  catalog: Catalog,
  first_page: Size,
  edits: Edits,
  edit writer: Writer,
) {
  if edits.lost.count() + edits.gained.count() == 0 { return }

  edit runs = @by_load.get_or_insert(catalog.pages().load_start(first_page), [])
  var leaves = List<Leaf>()

  // Pages in the legacy layout have no run at first. Their old leaves stay, and may list too much.
  if runs.find_where(run => begins_at(database, catalog, run, first_page)) is some(at) {
    leaves = runs.remove(at).leaves(database)
  }

  leaves = edited_leaves(database, leaves, edits, catalog.page_rows, edit writer)
  if not leaves.is_empty() { runs.push(write_edited_run(leaves, first_page, edit writer)) }
}

fn begins_at(database: Database, catalog: Catalog, run: Run, page: Size) -> Bool {
  if run.first_page is some(first) { return first == page }

  // If a run doesn't say, any page that it lists gives it away.
  catalog.run_start(read_entries(database, run.leaves(database)[0].extent)[0].page) == page
}

// A leaf, and where its own rows begin and end in the sorted edits.
data Share { leaf: Extent?, lost: (Int, Int), gained: (Int, Int) }

fn Share.is_empty(self) -> Bool { @lost.0 == @lost.1 and @gained.0 == @gained.1 }

fn edited_leaves(
  database: Database,
  leaves: [Leaf],
  edits: Edits,
  page_rows: Int,
  edit writer: Writer,
) -> List<Leaf> {
  sorted = Edits { lost: sorted_by_value(edits.lost), gained: sorted_by_value(edits.gained) }
  shares = shares_of(leaves, sorted)
  touched = shares.filter(share => not share.is_empty())
  replacements =
    cores.map(touched, share => cut(edited_entries(database, share, sorted), page_rows))

  var edited = List<Leaf>(), next = 0
  for at, share in shares {
    if share.is_empty() {
      if leaves.get(at) is some(leaf) { edited.push(leaf) }
      continue
    }

    for NewLeaf { low, high, block } in replacements[next] {
      edited.push(Leaf { low, high, extent: files.write_change(edit writer, block) })
    }

    next += 1
  }

  edited
}

fn sorted_by_value(entries: Entries) -> Entries {
  order = ranking.sorted_positions(entries.values.ranked(false).ranks.map(rank => Int(rank)))
  rows = order.map(row => Int(row))
  Entries { values: entries.values.select(rows), pages: entries.pages.select(rows) }
}

// A new value goes to the first leaf that doesn't end before it, or else to the last.
fn shares_of(leaves: [Leaf], sorted: Edits) -> List<Share> {
  (lost, gained) = (sorted.lost.values, sorted.gained.values)
  if leaves.is_empty() {
    return [Share { leaf: none, lost: (0, 0), gained: (0, gained.keys.size) }]
  }

  var shares = List<Share>(), start = 0
  for at, leaf in leaves {
    end = if at == leaves.size - 1 { gained.keys.size } else { place_of(gained, leaf.high).1 }
    shares.push(Share {
      leaf: leaf.extent,
      lost: (place_of(lost, leaf.low).0, place_of(lost, leaf.high).1),
      gained: (start, end),
    })

    start = end
  }

  shares
}

// An empty column has no kind, so no value can be compared with it.
fn place_of(cells: Cells, value: Value) -> (Int, Int) {
  if cells.keys.is_empty() { (0, 0) } else { cells.place_of(value) }
}

data Entry { value: Value, page: Size }

fn Entry.is_before(self, other: Entry) -> Bool {
  if @value == other.value { @page < other.page } else { @value.is_before(other.value) }
}

fn entries_in(entries: Entries, bounds: (Int, Int)) -> List<Entry> {
  (start, end) = bounds
  List.filled_by(end - start, at => Entry {
    value: entries.values.value(start + at),
    page: entries.pages.keys[start + at],
  })
}

fn read_entries(database: Database, leaf: Extent) -> List<Entry> {
  entries = Entries.read(database, leaf)
  entries_in(entries, (0, entries.count()))
}

fn edited_entries(database: Database, share: Share, sorted: Edits) -> List<Entry> {
  var entries = if share.leaf is some(leaf) { read_entries(database, leaf) } else { List<Entry>() }
  lost = Set.of(entries_in(sorted.lost, share.lost))
  entries.retain(entry => not lost.has(entry))
  entries.append(entries_in(sorted.gained, share.gained))
  entries.sort_with(Entry.is_before)
  entries
}

data NewLeaf { low: Value, high: Value, block: List<u8> }

// Cuts entries into leaves where a load would, except that a short remainder stays with the leaf
// before it. Otherwise each value that's added to a full leaf would split off a tiny one.
fn cut(entries: [Entry], page_rows: Int) -> List<NewLeaf> {
  var leaves = List<NewLeaf>(), start = 0
  for end in 1..=entries.size {
    is_cut = end == entries.size
      or min(end - start, entries.size - end) >= page_rows
        and entries[end].value != entries[end - 1].value
    if not is_cut { continue }

    values = Cells.of(entries[start..end].map(entry => copy entry.value))
    pages = Cells { keys: entries[start..end].map(entry => Int(entry.page)) }
    var block = List<u8>()
    Entries { values, pages }.pack(edit block)
    leaves.push(NewLeaf { low: entries[start].value, high: entries[end - 1].value, block })
    start = end
  }

  leaves
}
