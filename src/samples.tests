// Made-up values that lean toward the cases in which cells are held or printed differently.
import random
import ./cells { Cells }
import ./query { Comparison, Operator }
import ./rows { Rows }
import ./schema { Kind, Value }

const starts: List<Text> = [
  "",
  "",
  "Client ",
  "Client 1",
  "A much longer beginning ",
  "\u{feff}",
  "a\0",
]

const alphabets: List<Text> = ["01", "0123456789", "ab\0", "aéè€", "a,\"\n\r", "\\."]

const odd_numbers: List<Int> = [
  0,
  -1,
  9,
  10,
  99,
  100,
  -100,
  99_999_999,
  100_000_000,
  9_999_999_999_999_999,
  10_000_000_000_000_000,
  Int.max_value(),
  Int.min_value(),
]

pub fn pick<T: Copy>(edit rng: random.Rng, choices: [T]) -> T { choices[rng.below(choices.size)] }

// Returns a column whose values are alike, apart from a few in some columns.
pub fn any_column(edit rng: random.Rng, kind: Kind, count: Int) -> List<Value> {
  oddness = pick(edit rng, [0, 0, 1, 8])
  (start, alphabet) = (pick(edit rng, starts), pick(edit rng, alphabets))
  (longest, spread) = (pick(edit rng, [1, 3, 8, 12]), pick(edit rng, [3, 300, 100_000]))
  List.filled_by(count, _ => {
    is_odd = rng.below(16) < oddness
    match kind {
      :int | :money =>
        Value.number(if is_odd { pick(edit rng, odd_numbers) } else { rng.below(spread) })
      :date => Value.number(
        if is_odd { rng.below(3_000_000) - 700_000 } else { 20_000 + rng.below(spread) }
      )
      :text => {
        var text = if is_odd { pick(edit rng, starts) } else { copy start }
        for _ in 0..rng.below(longest + 1) { text.push_char(pick(edit rng, alphabet.char_list())) }
        Value.text(text)
      }
    }
  })
}

// Returns at least one value of one kind.
pub fn any_values(seed: u32) -> List<Value> {
  var rng = random.new(seed)
  kind = pick(edit rng, [Kind.int, Kind.text, Kind.text, Kind.text])
  count = 1 + rng.below(40)
  any_column(edit rng, kind, count)
}

// Returns one of the values, a part of one, one that's just after it, or one like none of them.
fn any_operand(edit rng: random.Rng, kind: Kind, values: [Value]) -> Value {
  value = pick(edit rng, values)
  :text(text) = value else return pick(edit rng, [value, any_column(edit rng, kind, 1)[0]])
  count = rng.below(text.size + 1)
  match rng.below(5) {
    0 => :text(text.first_bytes(count))
    1 => :text(text.last_bytes(count))
    2 => :text(text + pick(edit rng, ["\0", "0", "00000000"]))
    3 => any_column(edit rng, kind, 1)[0]
    else => value
  }
}

// Returns a comparison of the column that has these values.
pub fn any_comparison(
  edit rng: random.Rng,
  column: Size,
  kind: Kind,
  values: [Value],
) -> Comparison {
  operators = Operator.all.filter(operator => operator is not :contains or kind is :text)
  Comparison {
    column,
    operator: pick(edit rng, operators),
    value: any_operand(edit rng, kind, values),
  }
}

// Returns pages of these columns, packed as they're stored.
pub fn pack_pages(columns: [List<Value>], page_rows: Int) -> List<List<u8>> {
  count = columns[0].size
  List.filled_by(count.ceil_div(page_rows), page => {
    (start, end) = (page * page_rows, min((page + 1) * page_rows, count))
    var block = List<u8>()
    Rows { columns: columns.map(values => Cells.of(values[start..end])) }.pack(edit block)
    block
  })
}
