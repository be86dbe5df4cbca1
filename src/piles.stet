// Gathers what each task finds in a batch, and adds it to the end of a file of findings.
import file_changes
import io
import ./crowd { Find, Task, have_different_queries }
import ./files { Area, Database, Extent }
import ./groups
import ./parts { Part }
import ./progress { Progress }
import ./rows { Rows }

// What one task has found since the link `base`.
pub type Pile {
  base: Extent?,
  parts: List<Part> = [],
  groups: List<Rows> = [],
  // While a total has few groups, each of its links has them all and takes the last one's place. So
  // its answer has next to nothing to add up.
  running_total: Rows? = none,
  unwritten: List<List<u8>> = [],
}

pub fn Pile.new(base: Extent?) -> Pile { Pile { base } }

pub fn Pile.add(edit self, take find: Find) {
  match take find {
    :part(part) => @parts.push(part)
    :groups(rows) => @groups.push(rows)
  }
}

// Makes a link of what has been added, if anything has.
pub fn Pile.seal(edit self, task: Task) {
  if @parts.is_empty() and @groups.is_empty() { return }

  if task.query.selection is :totals(figures, _) {
    var all = @running_total.take() else Rows.empty(groups.column_count(figures))
    count = @groups.sum(rows => Int(rows.count()))
    for edit cells in all.columns { cells.keys.reserve(count) }
    for rows in @groups.take() { all.append(rows) }
    if all.count() > 0 {
      total = groups.combine(figures, all)
      @parts.push(Part.of_groups(total))
      if @parts.size == 1 and total.count() <= parts.few_groups { @running_total = total }
    }
  }

  var joined = List<Part>()
  for part in take @parts.take() {
    if not (joined.size > 0 and joined[joined.size - 1].add_lines(part)) { joined.push(part) }
  }

  @unwritten = parts.link(@base, joined)
}

// A file is only removed once all of its queries are forgotten, so it mustn't grow without end.
const full_file_bytes = 32 << 20

// What a batch adds to a file of findings, from `start` on.
pub data Addition { file: Int, start: Size, bytes: List<List<u8>> = [] }

spec fn Addition.joined(self) -> [u8] { @bytes.flat_map(block => block) }

// Whether the extent is that of `block`, where the addition puts it.
spec fn Addition.has_block(self, extent: Extent, block: [u8]) -> Bool {
  extent == Extent.of(:findings, @file, extent.offset, block)
    and appears_at(@joined(), block, extent.offset - @start)
}

spec fn refers_to(record: Progress, id: Int, addition: Addition, link: [u8]) -> Bool {
  record.tickets.get(id) is some(ticket)
    and ticket.last_link is some(extent)
    and addition.has_block(extent, link)
    and ticket.files.has(extent.file)
}

spec fn has_found(tasks: [Task], piles: [Pile], id: Int) -> Bool {
  any at, pile in piles {
    not pile.unwritten.is_empty() and at < tasks.size and tasks[at].ids.has(id)
  }
}

// Returns where the last of the blocks will be. `end` is where the addition ends in its file.
fn Addition.add(edit self, take blocks: List<List<u8>>, edit end: Int) -> Extent {
  proved require end == @start + @joined().size
  claim end == @start + @joined().size
  claim (old blocks).last() is some(last) and @has_block(result, last)
  claim @file == old @file and @start == old @start and (old self).joined().is_prefix_of(@joined())

  last = blocks[blocks.size - 1]
  end += blocks.sum(block => Int(block.size))
  extent = Extent.of(:findings, @file, end - last.size, last)
  prove blocks == blocks[..blocks.size - 1] + [last]
  proof sizes_add_up(blocks)
  @bytes.append(blocks)
  extent
}

proof fn sizes_add_up(blocks: [List<u8>]) {
  claim blocks.flat_map(block => block).size == blocks.sum(block => Int(block.size))

  if blocks.size > 0 { sizes_add_up(blocks[..blocks.size - 1]) }
}

// Lays the sealed piles out, and adds their links to the record. That mustn't be saved until the
// addition has been. A new file is called `new_file`.
pub fn lay_out(
  database: Database,
  tasks: [Task],
  edit piles: [Pile],
  edit record: Progress,
  new_file: Int,
) -> Addition? {
  proved require have_different_queries(tasks)
  claim identical(record.waiters, old record.waiters)

  // Each query whose task found something now refers to that task's link, and no other is changed.
  claim if succeeds {
    every at, pile in old piles {
      if pile.unwritten.last() is some(link) {
        result is some(addition)
          and at < tasks.size
          and every id in tasks[at].ids { refers_to(record, id, addition, link) }
      }
    }
  }

  claim every id: Int {
    has_found(tasks, old piles, id) or record.tickets.get(id) == (old record).tickets.get(id)
  }

  // The addition begins the new file, or comes after the last link that was saved.
  claim if succeeds and result is some(addition) {
    addition.file == new_file and addition.start == 0
      or old record.last_link is some(last)
        and addition.file == last.file
        and addition.start == last.offset + last.size
  }

  // Nothing is left to be added again.
  claim if succeeds {
    every pile in piles { pile.unwritten.is_empty() }
  }

  if piles.all(pile => pile.unwritten.is_empty()) { return none }

  var addition = to_last_file(database, tasks, record) else Addition { file: new_file, start: 0 }
  var end: Int = addition.start
  for at, edit pile in piles {
    invariant every i in 0..at {
      if (old piles)[i].unwritten.last() is some(link) {
        i < tasks.size and every id in tasks[i].ids { refers_to(record, id, addition, link) }
      }
    }

    if pile.unwritten.is_empty() { continue }
    extent = addition.add(pile.unwritten.take(), edit end)
    record.add_link(tasks[at].ids, extent)
    if pile.running_total is none { pile.base = extent }
  }

  addition
}

// Goes on from where the last batch ended, if it can. Anything beyond is from a batch that was
// lost.
fn to_last_file(database: Database, tasks: [Task], record: Progress) -> Addition? {
  // Nothing is overwritten up to the end of the last link that was saved.
  claim if succeeds and result is some(addition) {
    addition.bytes.is_empty()
      and record.last_link is some(last)
      and addition.file == last.file
      and addition.start == last.offset + last.size
  }

  last = try record.last_link
  end = last.offset + last.size
  is_ours = tasks.any(task => record.tickets[task.ids[0]].last_link?.file == last.file)
  if end >= full_file_bytes or not is_ours { return none }

  // If the file is damaged, that only concerns the answers that are in it already.
  stat = try database.subfolder(Area.findings.name).stat("{last.file}")
  if stat.size < end { return none }
  Addition { file: last.file, start: end }
}

pub fn Addition.save(self, database: Database) {
  claim if succeeds {
    file_changes.write_from returned _
      and after file_changes.write_from returned _ { io.File.sync returned _ }
  }

  claim before file_changes.write_from(_, at, _) { at == @start }

  file = database.open_to_write(:findings, @file, create: @start == 0)
  file_changes.write_from(file, @start, (edit writer) => for bytes in @bytes { writer.add(bytes) })
  file.sync()
}
