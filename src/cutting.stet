// Ends an answer's CSV at its limit. A query's findings may have more rows, since it gets its pages
// a batch at a time and in any order.
import ./query { RowLimit }

pub type Cutter {
  limit: RowLimit?,
  records: Size = 0,  // how many have been let through, counting the header
}
  claim if @limit is some(rows) { @records <= 1 + rows }

// Whether the CSV ends in a line break that's outside quotes.
spec fn ends_record(csv: [u8]) -> Bool {
  csv.last() == '\n' and csv.count(byte => byte == '"') % 2 == 0
}

spec fn record_count(csv: [u8]) -> Int {
  if csv.is_empty() { return 0 }
  record_count(csv[..csv.size - 1]) + if ends_record(csv) { 1 } else { 0 }
}

pub fn Cutter.new(limit: RowLimit?) -> Cutter { Cutter { limit } }

// Takes the answer's next records, and returns those that are within the limit.
pub fn Cutter.cut(edit self, take csv: List<u8>) -> List<u8> {
  claim result.is_prefix_of(old csv) and @limit == old @limit
  claim @limit is none or @records == old @records + record_count(result)

  // Nothing is left out until the limit is reached, and never part of a row.
  claim result.size == (old csv).size
    or @limit is some(rows) and @records == 1 + rows and (result.is_empty() or ends_record(result))

  limit = @limit else return csv
  var end = 0, is_quoted = false
  while end < csv.size and @records <= limit {
    invariant is_quoted == (csv[..end].count(byte => byte == '"') % 2 == 1)

    if csv[end] == '"' { is_quoted = not is_quoted }
    if csv[end] == '\n' and not is_quoted { @records += 1 }
    end += 1
  }

  csv.truncate(end)
  csv
}

test "the header and the first rows are kept, whatever they hold and wherever a section ends" {
  records: List<Text> = ["a\n", "\"Two\nlines\"\n", "\"\"\n", "\"\"\"\n\"\"\"\n", "last\n"]
  (limit, middle) = (each(0, 1, 2, 3, 4, 5, Int.max_value()), each(0..=5))
  var cutter = Cutter(limit)
  first = cutter.cut(records[..middle].join("").into_bytes())
  second = cutter.cut(records[middle..].join("").into_bytes())
  expect first + second == records[..1 + min(limit, 4)].join("").bytes
}
