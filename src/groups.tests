import random
import ./parser
import ./plain
import ./printing { Printer }
import ./rows { Packed }
import ./samples { any_column, pack_pages, pick }

test "totals of some sheets combine into the plain way's total" (seed: u32) {
  var rng = random.new(seed)
  schema = Schema.parse(["id:int", "client:text", "office:text", "fee:money", "due:date"])
  count = 1 + rng.below(60)
  columns = schema.columns.map(column => any_column(edit rng, column.kind, count))
  asked =
    pick(edit rng, ["count", "sum(fee)", "min(client), sum(id), max(office), count, max(due)"])
  key = pick(edit rng, ["", "by id", "by client", "by due"])
  query = parser.parse("total {asked} {key}", schema)
  :totals(figures, group_by) = query.selection else panic("it's a total")

  // Each sheet's rows are totaled in two halves, so that some of its keys are missing from each.
  var all = Rows.empty(column_count(figures))
  for blocks in pack_pages(columns, 5).chunks(3) {
    var sheet = Sheet(blocks.map(block => Packed.of(block)))
    for _, rows in List.filled_by(sheet.row_count(), row => row).group_by(row => row % 2) {
      all.append(total(edit sheet, figures, group_by, rows))
    }

    if rng.below(2) == 0 { all = combine(figures, all) }
  }

  (rows, kinds) = shown(combine(figures, all), figures, group_by, schema)
  var printed = List<u8>()
  Printer(rows, kinds).add_lines(0, rows.count(), edit printed)
  expect printed.utf8() == plain.lines(query, schema, columns)
}
