// What a query or a change asks for. Columns are given by their positions in the schema.
import ./schema { Value }

pub data Query { selection: Selection, condition: Condition, limit: RowLimit? = none }

// A list with a limit has this many of its matches, and they're the first that were loaded. Any
// other choice would depend on where other queries had taken the scan.
pub type RowLimit = Int where it >= 0

pub type Selection = rows(columns: List<Size>) | totals(figures: List<Figure>, group_by: Size?)

pub type Figure = count | sum(column: Size) | min(column: Size) | max(column: Size)

// What's to be done to each row that meets the condition.
pub data Change { action: Action, condition: Condition }

pub type Action = update(values: Map<Size, Value>) | delete

// A query with no condition has `:all([])`, which every row meets.
pub type Condition =
  | compare(Comparison)
  | all(List<Condition>)
  | any(List<Condition>)
  | negated(Condition)

pub data Comparison { column: Size, operator: Operator, value: Value }

// The parser tries the symbols in this order, so <= has to come before <.
pub table Operator | symbol: Str {
  equal            | "="
  unequal          | "!="
  at_most          | "<="
  below            | "<"
  at_least         | ">="
  above            | ">"
  contains         | "contains"
}

pub fn Comparison.accepts(self, cell: Value) -> Bool {
  // The other claims are in terms of this function, so here it's tied to the usual order.
  claim if cell is :number(found) and @value is :number(wanted) {
    result == @operator.allows(found < wanted, found == wanted)
  }

  claim if cell is :text(found) and @value is :text(wanted) {
    result
      == if @operator is :contains {
        found.contains(wanted)
      } else {
        @operator.allows(found < wanted, found == wanted)
      }
  }

  match @operator {
    :equal => cell == @value
    :unequal => cell != @value
    :at_most => not @value.is_before(cell)
    :below => cell.is_before(@value)
    :at_least => not cell.is_before(@value)
    :above => @value.is_before(cell)
    :contains => cell is :text(whole) and @value is :text(part) and whole.contains(part)
  }
}

spec fn Operator.allows(self, is_less: Bool, is_equal: Bool) -> Bool {
  if is_less { return self is :below | :at_most | :unequal }
  if is_equal {
    self is :equal | :at_most | :at_least
  } else {
    self is :above | :at_least | :unequal
  }
}

// Whether a row, which has a value for each column, meets the condition.
pub spec fn meets(row: [Value], condition: Condition) -> Bool {
  match condition {
    :compare(comparison) => is_accepted(row, comparison)
    :negated(inner) => not meets(row, inner)
    :all(parts) => every part in parts { meets(row, part) }
    :any(parts) => any part in parts { meets(row, part) }
  }
}

pub spec fn is_accepted(row: [Value], comparison: Comparison) -> Bool {
  row.get(comparison.column) is some(cell) and comparison.accepts(cell)
}

test "each operator accepts the values that its symbol says" (cell: Int, wanted: Int) {
  (operator, expected) = each(
    (Operator.equal, cell == wanted),
    (Operator.unequal, cell != wanted),
    (Operator.at_most, cell <= wanted),
    (Operator.below, cell < wanted),
    (Operator.at_least, cell >= wanted),
    (Operator.above, cell > wanted),
  )
  comparison = Comparison { column: 0, operator, value: :number(wanted) }
  expect comparison.accepts(:number(cell)) == expected
}
