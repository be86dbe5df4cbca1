// What a query has found in some pages, and the answer that it adds up to.
//
// A query gets its pages in whatever order suits the scan, so nothing here may depend on that
// order.
import bytes { Bytes }
import csv
import ./page { Page }
import ./query { Figure, Selection }
import ./schema { Schema, Value }

// A query that lists rows fills `listed`, and one that totals them fills `groups`.
pub data Findings {
  // The CSV lines that came from each page.
  listed: List<(Size, Text)> = [],
  // A subtotal for each of the query's figures. If it doesn't group rows, the only key is none.
  groups: Map<Value?, List<Subtotal>> = Map(),
}

pub Findings is Bytes { is_saved = true }

pub type Subtotal = sum(i128) | least(Value) | greatest(Value)

// Roughly how much memory a group takes for its key, and again for each figure.
const bytes_per_figure = 64

pub fn Findings.is_empty(self) -> Bool { @listed.is_empty() and @groups.is_empty() }

// Adds the rows that the query matched on one page. Returns roughly how many bytes that added.
pub fn Findings.add(
  edit self,
  selection: Selection,
  schema: Schema,
  number: Size,
  page: Page,
  rows: [Size],
) -> ignorable Int {
  if rows.is_empty() { return 0 }

  match selection {
    :rows(columns) => {
      var lines = ""
      for row in rows {
        add_line(edit lines, columns.map(column => schema.format(column, page.value(row, column))))
      }

      size = lines.size
      @listed.push((number, lines))
      size
    }
    :totals(figures, group_by) => {
      groups_before = @groups.size
      @add_totals(figures, group_by, page, rows)
      (@groups.size - groups_before) * (figures.size + 1) * bytes_per_figure
    }
  }
}

fn Findings.add_totals(edit self, figures: [Figure], group_by: Size?, page: Page, rows: [Size]) {
  column = group_by else return @add_group(none, subtotals(figures, page, rows))
  cells = page.columns[column]
  var rows_by_code = List.filled(cells.values.size, List<Size>())
  for row in rows { rows_by_code[cells.codes[row]].push(row) }
  for code, group in rows_by_code {
    if not group.is_empty() {
      @add_group(cells.values[code], subtotals(figures, page, group))
    }
  }
}

pub fn Findings.merge(edit self, take other: Findings) {
  @listed.append(take other.listed)
  for key, group in other.groups { @add_group(key, group) }
}

fn Findings.add_group(edit self, key: Value?, take more: List<Subtotal>) {
  if edit @groups.get(key) is some(group) {
    for at, subtotal in more { group[at].merge(subtotal) }
  } else {
    @groups[key] = more
  }
}

fn subtotals(figures: [Figure], page: Page, rows: [Size]) -> List<Subtotal> {
  require not rows.is_empty()

  figures.map(figure => match figure {
    :count => Subtotal.sum(rows.size)
    :sum(column) => Subtotal.sum(rows.sum(row => i128(number_in(page.value(row, column)))))
    :min(column) => Subtotal.least(extreme(page, rows, column, (a, b) => a.is_before(b)))
    :max(column) => Subtotal.greatest(extreme(page, rows, column, (a, b) => b.is_before(a)))
  })
}

fn number_in(value: Value) -> Int {
  :number(number) = value else panic("the parser only lets numbers be summed")
  number
}

fn extreme(page: Page, rows: [Size], column: Size, beats: fn(Value, Value) -> Bool) -> Value {
  var best = rows[0]
  for row in rows {
    if beats(page.value(row, column), page.value(best, column)) { best = row }
  }

  page.value(best, column)
}

fn Subtotal.merge(edit self, other: Subtotal) {
  match (self, other) {
    (:sum(mine), :sum(theirs)) => self = :sum(mine + theirs)
    (:least(mine), :least(theirs)) => if theirs.is_before(mine) { self = other }
    (:greatest(mine), :greatest(theirs)) => if mine.is_before(theirs) { self = other }
    else => panic("both subtotals are of the same figure")
  }
}

// Returns CSV with a header. Rows are in the order that they were loaded, and groups are sorted.
pub fn Findings.answer(take self, selection: Selection, schema: Schema) -> Text {
  var text = ""
  add_line(edit text, header(selection, schema))
  match selection {
    :rows(_) => {
      @listed.sort_by_int(((number, _)) => number)
      for (_, lines) in @listed { text.add(lines) }
    }
    :totals(figures, none) => add_line(
      edit text,
      if @groups.get(none) is some(group) {
        format_group(figures, group, schema)
      } else {
        figures.map(figure => format_empty(figure, schema))
      },
    )
    :totals(figures, some(column)) => {
      var keys = @groups.keys().filter_map(key => key)
      keys.sort_with((a, b) => a.is_before(b))
      for key in keys {
        var cells: List<Text> = [schema.format(column, key)]
        cells.append(format_group(figures, @groups[key], schema))
        add_line(edit text, cells)
      }
    }
  }

  text
}

fn header(selection: Selection, schema: Schema) -> List<Text> {
  match selection {
    :rows(columns) => columns.map(column => schema.columns[column].name)
    :totals(figures, group_by) => {
      var names = figures.map(figure => figure_name(figure, schema))
      if group_by is some(column) { names.insert(0, schema.columns[column].name) }
      names
    }
  }
}

fn figure_name(figure: Figure, schema: Schema) -> Text {
  match figure {
    :count => "count"
    :sum(column) => "sum({schema.columns[column].name})"
    :min(column) => "min({schema.columns[column].name})"
    :max(column) => "max({schema.columns[column].name})"
  }
}

fn format_group(figures: [Figure], group: [Subtotal], schema: Schema) -> List<Text> {
  List.filled_by(figures.size, at => match (figures[at], group[at]) {
    (:count, :sum(count)) => "{count}"
    (:sum(column), :sum(sum)) => schema.columns[column].kind.format_number(sum)
    (:min(column), :least(value)) | (:max(column), :greatest(value)) => schema.format(column, value)
    else => panic("the subtotal is of this figure")
  })
}

// What a figure comes to if no row matched.
fn format_empty(figure: Figure, schema: Schema) -> Text {
  match figure {
    :count => "0"
    :sum(column) => schema.columns[column].kind.format_number(0)
    :min(_) | :max(_) => ""
  }
}

fn add_line(edit text: Text, cells: [Text]) { csv.add_exact_row(edit text, cells, ',', :lf) }
