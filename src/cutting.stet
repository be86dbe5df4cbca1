// Ends an answer's CSV at its limit. A query's findings may have more rows, since it gets its pages
// a batch at a time and in any order.
import ./query { RowLimit }

pub type Cutter {
  limit: RowLimit?,
  records: Size = 0,  // how many have been let through, counting the header
}

pub fn Cutter.new(limit: RowLimit?) -> Cutter { Cutter { limit } }

// Takes the answer's next records, and returns those that are within the limit.
pub fn Cutter.cut(edit self, take csv: List<u8>) -> List<u8> {
  limit = @limit else return csv
  var end = 0, is_quoted = false
  while end < csv.size and @records <= limit {
    if csv[end] == '"' { is_quoted = not is_quoted }
    if csv[end] == '\n' and not is_quoted { @records += 1 }
    end += 1
  }

  csv.truncate(end)
  csv
}

test "the header and the first rows are kept, whatever they hold and wherever a section ends" {
  records: List<Text> = ["a\n", "\"Two\nlines\"\n", "\"\"\n", "\"\"\"\n\"\"\"\n", "last\n"]
  (limit, middle) = (each(0, 1, 2, 3, 4, 5, Int.max_value()), each(0..=5))
  var cutter = Cutter(limit)
  first = cutter.cut(records[..middle].join("").into_bytes())
  second = cutter.cut(records[middle..].join("").into_bytes())
  expect first + second == records[..1 + min(limit, 4)].join("").bytes
}
