// Puts a finished query's parts together as CSV. Rows are in the order that they were loaded, and
// groups are sorted.
//
// An answer is made in sections, each from a few pieces, so a long one takes little memory and is
// made on all cores.
import cores
import csv
import io
import ./cells { Cells }
import ./cutting { Cutter }
import ./files { Blocks, Database, Extent, Shelf }
import ./groups
import ./parts { Contents, Link, Part, SavedPart }
import ./printing { Printer }
import ./query { Figure, RowLimit, Selection }
import ./ranking
import ./rows { Packed, Rows }
import ./schema { Schema, Value }

// A query's parts. Their files are held open, so that it doesn't matter if they're removed.
pub type Findings { parts: List<Source> = [], files: Map<Int, io.File> = Map() }

data Source { contents: Contents, pieces: Pieces }
type Pieces = held(Blocks) | shelved(Shelf)

// Systems limit how many files are open, so pieces in any more are read into memory.
const max_open_files = 128

// Reads the chain of links that ends at `last`, and checks all of the pieces that they refer to. So
// damage is reported before any of the answer is printed.
pub fn Findings.read(database: Database, last: Extent?) -> Findings {
  var findings = Findings {}, next = last
  while next is some(extent) {
    if not findings.files.has(extent.file) { findings.files[extent.file] = database.open(extent) }
    Link { previous, parts } = files.read_block<Link>(findings.files[extent.file], extent)
    findings.add_saved(parts, extent)
    next = previous
    if findings.files.size > max_open_files and next?.file != extent.file {
      findings.let_go(extent.file)
    }
  }

  shelves = findings.parts.filter_map(part => if part.pieces is :shelved(shelf) {
    some(shelf)
  } else {
    none
  })

  if not shelves.is_empty() {
    _ = cores.map(shelves, shelf => findings.read_shelf(shelf, 0, shelf.checksums.size).count())
  }

  findings
}

fn Findings.add_saved(edit self, take saved: List<SavedPart>, link: Extent) {
  var end: Int = link.offset
  while saved.pop() is some(part) {
    SavedPart { contents, bounds, storage } = take part
    pieces: Pieces = match take storage {
      :inside(bytes) => :held(Blocks { bytes, bounds })
      :outside(checksums) => {
        end -= bounds[checksums.size]
        :shelved(Shelf { area: link.area, file: link.file, offset: end, bounds, checksums })
      }
    }

    @parts.push(Source { contents, pieces })
  }
}

// Reads the pieces that are in the file which was opened last, and closes it.
fn Findings.let_go(edit self, file: Int) {
  for at in reverse 0..@parts.size {
    :shelved(shelf) = @parts[at].pieces else continue
    if shelf.file != file { break }
    blocks = @read_shelf(shelf, 0, shelf.checksums.size)
    @parts[at].pieces = :held(blocks)
  }

  _ = @files.swap_remove(file)
}

pub fn Findings.add(edit self, take part: Part) {
  @parts.push(Source { contents: take part.contents, pieces: :held(take part.pieces) })
}

fn Findings.read_shelf(self, shelf: Shelf, start: Int, end: Int) -> Blocks {
  var blocks = Blocks {}
  blocks.read(@files[shelf.file], List.filled_by(end - start, at => shelf.extent(start + at)))
  blocks
}

fn Findings.each_piece(self, stretch: Stretch, visit: fn([u8])) {
  match @parts[stretch.part].pieces {
    :held(blocks) => for at in stretch.start..stretch.end { visit(blocks.get(at)) }
    :shelved(shelf) => {
      blocks = @read_shelf(shelf, stretch.start, stretch.end)
      for at in 0..blocks.count() { visit(blocks.get(at)) }
    }
  }
}

fn Source.bounds(self) -> [Size] {
  match @pieces {
    :held(blocks) => blocks.bounds
    :shelved(shelf) => shelf.bounds
  }
}

// Some neighboring pieces of one part.
data Stretch { part: Int, start: Int, end: Int }

// Of groups, a section has only those whose keys are from `low` up to `high`.
data Section {
  stretches: List<Stretch> = [],
  low: Value? = none,
  high: Value? = none,
  room: Int = 0,  // about how many bytes of rows it prints, or how many groups it gathers
}

pub type Answer {
  findings: Findings,
  selection: Selection,
  limit: RowLimit?,
  schema: Schema,
  sections: List<Section>,
}

// A section of rows has about `section_bytes` of CSV, and one of groups has at least
// `section_pieces`.
pub fn Answer.new(
  take findings: Findings,
  take selection: Selection,
  limit: RowLimit?,
  take schema: Schema,
  section_bytes: Int = 192 << 10,
  section_pieces: Int = 256,
) -> Answer {
  sections = if selection is :rows(_) {
    sections_by_page(findings.parts, section_bytes)
  } else {
    sections_by_key(findings.parts, section_pieces)
  }

  Answer { findings, selection, limit, schema, sections }
}

// Roughly how many times larger CSV is than packed rows.
const packing_gain = 6

fn sections_by_page(sources: [Source], section_bytes: Int) -> List<Section> {
  // The pieces are numbered through all of the parts.
  var pages = List<Int>(), firsts: List<Int> = [0]
  pages.reserve(sources.sum(source => source.bounds().size - 1))
  for source in sources {
    (:lines(numbers) | :rows(numbers)) = source.contents else panic("a list has no groups")
    for number in numbers { pages.push(number) }
    firsts.push(pages.size)
  }

  var sections = List<Section>(), section = Section {}, part = 0
  for position in ranking.sorted_positions(pages) {
    if section.room >= section_bytes { sections.push(replace(edit section, Section {})) }

    number = Int(position)
    if not firsts[part] <= number < firsts[part + 1] {
      part = firsts.partition_point(first => first <= number) - 1
    }

    at = number - firsts[part]
    source = sources[part]
    if edit section.stretches.last() is some(last) and last.part == part and last.end == at {
      last.end += 1
    } else {
      section.stretches.push(Stretch { part, start: at, end: at + 1 })
    }

    stored = source.bounds()[at + 1] - source.bounds()[at]
    section.room += if source.contents is :rows(_) {
      packing_gain * max(stored, 512)
    } else {
      stored
    }
  }

  sections.push(section)
  sections
}

// Cuts the keys into ranges, in each of which about the same number of pieces begin.
fn sections_by_key(sources: [Source], section_pieces: Int) -> List<Section> {
  // A piece that spans two ranges is unpacked twice, and each part has one at every cut. So a range
  // has more pieces if there are many parts, for as long as that takes little memory.
  wanted = sources.size.clamp(section_pieces, 8 * section_pieces)
  counts = sources.map(source => source.bounds().size - 1)
  if counts.sum() <= wanted {
    return [
      Section {
        stretches: List.filled_by(sources.size, part => Stretch {
          part,
          start: 0,
          end: counts[part],
        }),
      },
    ]
  }

  var first_keys = Cells {}
  for part, source in sources {
    :groups(packed) = source.contents else panic("a total has only groups")
    var at = 0
    first_keys.add_packed(packed, edit at, counts[part])
  }

  ranked = first_keys.ranked(false)
  order = ranked.ranks.sorted()
  var cuts = List.filled_by(order.size.ceil_div(wanted), at => order[at * wanted])
  cuts.dedup()

  List.filled_by(cuts.size, at => {
    (low, high) = (cuts[at], cuts.get(at + 1))
    var section = Section {
      low: ranked.distinct.value(low),
      high: high.map(rank => ranked.distinct.value(rank)),
    }

    section.room = (wanted + 8) * parts.piece_groups
    var first = 0
    for part, count in counts {
      ranks = ranked.ranks[first..first + count]
      start = max(ranks.partition_point(rank => rank <= low) - 1, 0)
      end = ranks.partition_point(rank => high is not some(limit) or rank < limit)
      if start < end { section.stretches.push(Stretch { part, start, end }) }
      first += count
    }

    section
  })
}

pub fn Answer.print(self) {
  var cutter = Cutter(@limit)
  if @sections.size == 1 { return io.write_stdout(cutter.cut(@section(0))) }

  numbers = List.filled_by(@sections.size, at => at)
  _ = cores.fold(
    numbers,
    :in_order,
    cutter,
    at => @section(at),
    (edit so_far, take lines) => io.write_stdout(so_far.cut(lines)),
  )
}

// Returns a section's CSV, which may go past the limit. The first begins with the header.
pub fn Answer.section(self, at: Int) -> List<u8> {
  var out = List<u8>()
  if at == 0 { add_line(edit out, header(@selection, @schema)) }
  match @selection {
    :rows(columns) => @add_rows(@sections[at], columns, edit out)
    :totals(figures, group_by) => @add_groups(@sections[at], figures, group_by, edit out)
  }

  out
}

fn Answer.add_rows(self, section: Section, columns: [Size], edit out: List<u8>) {
  kinds = columns.map(column => @schema.columns[column].kind)
  out.reserve(section.room)
  for stretch in section.stretches {
    if @findings.parts[stretch.part].contents is :lines(_) {
      @findings.each_piece(stretch, lines => out.extend(lines))
    } else {
      var rows = Rows.empty(columns.size)
      @findings.each_piece(stretch, piece => rows.add_packed(Packed.of(piece)))
      count = rows.count()
      Printer(rows, kinds).add_lines(0, count, edit out)
    }
  }
}

fn Answer.add_groups(
  self,
  section: Section,
  figures: [Figure],
  group_by: Size?,
  edit out: List<u8>,
) {
  width = groups.column_count(figures)
  var all = Rows.empty(width), count_when_combined = 0
  for edit cells in all.columns { cells.keys.reserve(section.room) }
  for stretch in section.stretches {
    start = all.count()
    @findings.each_piece(stretch, piece => all.add_packed(Packed.of(piece)))
    if section.high is some(high) {
      all.remove(all.columns[0].place_of(high, start).0, all.count())
    }

    if section.low is some(low) { all.remove(start, all.columns[0].place_of(low, start).0) }

    // A scan in very many batches leaves as many parts, which may all have the same few keys.
    if all.count() > 2 * count_when_combined + (1 << 18) {
      all = groups.combine(figures, all)
      count_when_combined = all.count()
    }
  }

  if all.count() == 0 {
    if group_by is none {
      add_line(edit out, figures.map(figure => format_empty(figure, @schema)))
    }

    return
  }

  (rows, kinds) = groups.shown(groups.combine(figures, all), figures, group_by, @schema)
  count = rows.count()
  Printer(rows, kinds).add_lines(0, count, edit out)
}

fn header(selection: Selection, schema: Schema) -> List<Text> {
  match selection {
    :rows(columns) => columns.map(column => schema.columns[column].name)
    :totals(figures, group_by) => {
      var names = figures.map(figure => figure_name(figure, schema))
      if group_by is some(column) { names.insert(0, schema.columns[column].name) }
      names
    }
  }
}

fn figure_name(figure: Figure, schema: Schema) -> Text {
  match figure {
    :count => "count"
    :sum(column) => "sum({schema.columns[column].name})"
    :min(column) => "min({schema.columns[column].name})"
    :max(column) => "max({schema.columns[column].name})"
  }
}

// What a figure comes to if no row matched.
fn format_empty(figure: Figure, schema: Schema) -> Text {
  match figure {
    :count => "0"
    :sum(column) => schema.columns[column].kind.format_number(0)
    :min(_) | :max(_) => ""
  }
}

fn add_line(edit out: List<u8>, cells: [Text]) {
  var line = ""
  csv.add_exact_row(edit line, cells, ',', :lf)
  out.extend(line)
}
