import random
import ./parser
import ./rows { Packed, Rows }
import ./samples { any_column, any_comparison, pack_pages, pick }
import ./schema { Kind, Schema }

// Returns the rows that meet each condition, and how many comparisons were evaluated.
fn rows_meeting(conditions: [Str]) -> (List<List<Size>>, Int) {
  fees = [10, 20, 30, 10].map(fee => Value.number(fee))
  statuses = ["open", "filed", "open", "reopened"].map(status => Value.text(status))
  blocks = pack_pages([fees, statuses], 3)
  var sheet = Sheet(blocks.map(block => Packed.of(block))), shared = Comparisons()
  schema = Schema.parse(["fee:int", "status:text"])
  tests = conditions.map(text => shared.test_of(parser.parse("list * {text}", schema).condition))
  accepted = evaluate(edit sheet, shared.list, List.filled_by(shared.list.size, at => Size(at)))
  (tests.map(test => test.matching(accepted, 4).list()), shared.list.size)
}

test "a condition picks out its rows" {
  (condition, rows): (Str, List<Size>) = each(
    ("where fee = 10", [0, 3]),
    ("where not fee = 10", [1, 2]),
    ("where status contains open and fee < 30", [0, 3]),
    ("where status < open or fee > 20", [1, 2]),
    ("where status = closed", []),
    ("", [0, 1, 2, 3]),
  )
  expect rows_meeting([condition]).0 == [rows]
}

test "a comparison that queries have in common is evaluated once" {
  (rows, evaluated) = rows_meeting([
    "where status = open and fee > 10",
    "where fee = 20 or not status = 'open'",
    "where status = open",
  ])
  expect rows == [[2], [1, 3], [0, 2]] and evaluated == 3
}

test "each comparison accepts the rows that it would one at a time" (seed: u32) {
  var rng = random.new(seed)
  kind = pick(edit rng, [Kind.int, Kind.text, Kind.text])
  (variety, count) = (pick(edit rng, [2, 5, 200]), 1 + rng.below(200))
  pool = any_column(edit rng, kind, variety)
  values = List.filled_by(count, _ => pick(edit rng, pool))

  comparisons =
    List.filled_by(pick(edit rng, [1, 3, 20]), _ => any_comparison(edit rng, 0, kind, values))

  blocks = pack_pages([values], pick(edit rng, [1, 7, 100]))
  var sheet = Sheet(blocks.map(block => Packed.of(block)))
  all_rows = List.filled_by(count, row => Size(row))
  for at, rows in evaluate(
    edit sheet,
    comparisons,
    List.filled_by(comparisons.size, at => Size(at)),
  ) {
    expect rows.list() == all_rows.filter(row => comparisons[at].accepts(values[row]))
  }
}

test "pages that have no rows can be compared, however often" (seed: u32) {
  var rng = random.new(seed), block = List<u8>()
  (kind, count) = (each(Kind.int, Kind.text), each(1, 20))
  values = any_column(edit rng, kind, 1)
  comparisons = List.filled_by(count, _ => any_comparison(edit rng, 0, kind, values))
  Rows.empty(1).pack(edit block)
  var sheet = Sheet([Packed.of(block), Packed.of(block)])
  accepted = evaluate(edit sheet, comparisons, List.filled_by(count, at => Size(at)))
  expect accepted.all(rows => rows.is_empty())
}

test "a set's rows are listed in order" (words: List<u64>, gap: u8) {
  set = BitSet.of_words(List.filled(gap, u64(0)) + words)
  expect rows_in(set) == set.list().map(row => Int(row))
}
