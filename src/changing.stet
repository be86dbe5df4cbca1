// Updates and deletes rows.
//
// A change adds its pages, index leaves and patches to the end of the file of changes. None of them
// counts until the catalog is saved, and no block that an earlier revision needs is touched.
import bytes
import cores
import file_changes { Writer }
import io
import ./catalog { Catalog }
import ./files { Blocks, Damaged, Database, Extent, changes_file }
import ./locks
import ./planner { Plan, Planner }
import ./query { Change }
import ./reindexing { Edits, Runs }
import ./revisions { History, Need, patch_pages, patch_start }
import ./rewriting
import ./sizing

// Changes all of the rows that meet the condition or none, and returns how many there were. A scan
// can go on meanwhile.
pub fn apply(database: Database, change: Change) -> Int {
  // It starts from the catalog as it is under the lock, and saves that once, after its blocks.
  claim before Catalog.read { locks.for_table returned _ }
  claim before Catalog.save { add_blocks returned _ }
  claim Catalog.save.calls.size <= 1 and if succeeds { Catalog.save returned _ }

  // A save that fails may still have happened, so nothing is dropped once one has been tried.
  claim before drop_blocks { Catalog.save never called }

  _lock = locks.for_table(database)
  var catalog = Catalog.read(database), planner = Planner(database, catalog)
  (plan, size_before) = (planner.plan(change.condition), catalog.changes_size)
  count = add_blocks(database, edit catalog, change, plan) catch failure {
    // Nothing refers to them, so if they can't be dropped they only waste space.
    drop_blocks(database, size_before) catch _ {}
    fail failure
  }

  // It saves even if no row changed, since what it read may be from a change that was killed before
  // it could sync.
  catalog.save(database)
  count
}

fn drop_blocks(database: Database, from: Size) {
  if from == 0 { return database.remove(:pages, changes_file, durable: false) }

  file = database.open_to_write(:pages, changes_file, create: false)
  if file.size() > from { file.resize(from) }
}

fn add_blocks(database: Database, edit catalog: Catalog, change: Change, plan: Plan) -> Int {
  // It writes only after the blocks of the changes before it, and then syncs.
  claim before file_changes.write_from(_, at, _) { at == old catalog.changes_size }
  claim if succeeds {
    file_changes.write_from returned _
      and after file_changes.write_from returned _ { io.File.sync returned _ }
  }

  start = catalog.changes_size
  file = database.open_to_write(:pages, changes_file, create: start == 0)
  if file.size() < start { fail Damaged { file: "pages/{changes_file}" } }

  history = History.read(database, [Need { revision: plan.revision, pages: plan.pages }])
  var count = 0, moved = List<(Size, Extent)>()
  var runs = catalog.indexes.map(index => Runs.of(catalog, index))
  file_changes.write_from(file, start, (edit writer) => {
    for pages in plan.pages.list().chunks_by(page => catalog.run_start(page)) {
      count += change_run(
        database,
        catalog,
        history,
        change,
        pages,
        edit runs,
        edit moved,
        edit writer,
      )
    }

    add_patches(database, edit catalog, moved, edit writer)
    catalog.changes_size = writer.position()
  })

  file.sync()
  for at, edited in take runs { catalog.indexes[at].runs = edited.into_list() }
  if change.action is :delete { catalog.row_count -= count }
  count
}

// Changes some pages that are indexed in one run, a few sheets at a time. Adds where their new
// versions are to `moved`, and returns how many rows met the condition.
fn change_run(
  database: Database,
  catalog: Catalog,
  history: History,
  change: Change,
  pages: [Size],
  edit runs: [Runs],
  edit moved: List<(Size, Extent)>,
  edit writer: Writer,
) -> Int {
  indexed = catalog.indexes.map(index => index.column)
  var count = 0, edits = indexed.map(_ => Edits())
  for sheets in pages.chunks(sizing.most_sheet_pages(catalog)).list().chunks(2 * cores.count()) {
    all_rewritten = cores.map(sheets, numbers => {
      var blocks = Blocks {}
      wanted = numbers.map(page => (page, history.place(page, catalog.revision.number)))
      catalog.pages().read(database, wanted, edit blocks)
      rewriting.rewrite(change, numbers, blocks, indexed)
    })

    for rewritten in all_rewritten {
      count += rewritten.match_count
      for at, more in rewritten.edits { edits[at].append(more) }
      for at, page in rewritten.pages {
        moved.push((page, files.write_change(edit writer, rewritten.blocks.get(at))))
      }
    }
  }

  first_page = catalog.run_start(pages[0])
  for at, own in edits {
    runs[at].apply(database, catalog, first_page, own, edit writer)
  }

  count
}

// Makes a revision in which these pages have moved, if any have.
fn add_patches(
  database: Database,
  edit catalog: Catalog,
  moved: [(Size, Extent)],
  edit writer: Writer,
) {
  edit revision = catalog.revision
  if not moved.is_empty() { revision.number += 1 }
  for near in moved.chunks_by(((page, _)) => patch_start(page)) {
    start = patch_start(near[0].0)
    var patch = revision.patch(database, start)
    for (page, extent) in near { patch.pages[page % patch_pages] = extent }
    revision.patches[start] = files.write_change(edit writer, bytes.encode(patch))
  }
}
