// Gathers what each task finds in a batch, and adds it to the end of a file of findings.
import file_changes
import io
import ./crowd { Find, Task }
import ./files { Database, Extent }
import ./groups
import ./parts { Part }
import ./progress { Progress }
import ./rows { Rows }

// What one task has found since the link `base`.
pub type Pile {
  base: Extent?,
  parts: List<Part> = [],
  groups: List<Rows> = [],
  // While a total has few groups, each of its links has them all and takes the last one's place. So
  // its answer has next to nothing to add up.
  running_total: Rows? = none,
  unwritten: List<List<u8>> = [],
}

pub fn Pile.new(base: Extent?) -> Pile { Pile { base } }

pub fn Pile.add(edit self, take find: Find) {
  match take find {
    :part(part) => @parts.push(part)
    :groups(rows) => @groups.push(rows)
  }
}

// Makes a link of what has been added, if anything has.
pub fn Pile.seal(edit self, task: Task) {
  if @parts.is_empty() and @groups.is_empty() { return }

  if task.selection is :totals(figures, _) {
    var all = @running_total.take() else Rows.empty(groups.column_count(figures))
    for rows in @groups.take() { all.append(rows) }
    if all.count() > 0 {
      total = groups.combine(figures, all)
      @parts.push(Part.of_groups(total))
      if @parts.size == 1 and total.count() <= parts.few_groups { @running_total = total }
    }
  }

  @unwritten = parts.link(@base, @parts.take())
}

// A file is only removed once all of its queries are forgotten, so it mustn't grow without end.
const full_file_bytes = 32 << 20

// Writes the sealed piles and syncs them, and adds their links to the record. They only count once
// that's saved. A new file is called `new_file`.
pub fn save(
  database: Database,
  tasks: [Task],
  edit piles: [Pile],
  edit record: Progress,
  new_file: Int,
) {
  if piles.all(pile => pile.unwritten.is_empty()) { return }

  (number, start, file) = unfinished_file(database, tasks, record) else {
    (new_file, 0, io.open_to_write(database.block_file(:findings, new_file)))
  }

  file_changes.write_from(
    file,
    start,
    (edit writer) => for at, edit pile in piles {
      var written = pile.unwritten.take()
      link = written.pop() else continue
      for pieces in written { writer.add(pieces) }
      extent = files.write_block(edit writer, :findings, number, link)
      for id in tasks[at].ids { record.add_link(id, extent) }
      if pile.running_total is none { pile.base = extent }
    },
  )

  file.sync()
}

// Returns the file that the last batch wrote to and where that ended, if this batch can go on
// there. Anything beyond is from a batch that was lost.
fn unfinished_file(database: Database, tasks: [Task], record: Progress) -> (Int, Size, io.File)? {
  last = try record.last_link
  end = last.offset + last.size
  is_ours = tasks.any(task => record.tickets[task.ids[0]].last_link?.file == last.file)
  if end >= full_file_bytes or not is_ours { return none }

  // If the file is damaged, that only concerns the answers that are in it already.
  file = io.open_to_write(
    database.block_file(:findings, last.file),
    create: false,
  ) catch io.Error { reason: :missing, .. } {
    return none
  }

  if file.size() < end { return none }
  (last.file, end, file)
}
