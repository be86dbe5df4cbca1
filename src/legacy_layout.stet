// The legacy layout is what the first version of this program saved. Databases may still hold it.
import bitset { BitSet }
import bytes { Bytes }
import ./cells { Cells }
import ./files { Blocks, Damaged, Extent }
import ./groups
import ./parts { Part }
import ./query { Selection }
import ./rows { Rows }
import ./schema { Value }
import ./work { Work }

// Each distinct value is stored once, and a row has its position among them.
pub data CodedCells { values: List<Value>, codes: List<Size> }

pub data Page { row_count: Size, columns: List<CodedCells> }

pub Page is Bytes { is_saved = true }

pub fn Page.rows(self) -> Rows {
  Rows {
    columns: @columns.map(
      column => Cells.of(column.values).select(column.codes.map(code => Int(code)))
    ),
  }
}

// The catalog had every leaf of an index.
pub data LeafRange { low: Value, high: Value, extent: Extent }

pub data Entry { value: Value, pages: List<Size> }
pub data Leaf { entries: List<Entry> }

pub Leaf is Bytes { is_saved = true }

pub data ProgressV1 {
  tickets: Map<Int, TicketV1> = Map(),
  next_id: Int = 1,
  position: Size = 0,
  work: Work = Work {},
}

pub ProgressV1 is Bytes

pub data TicketV1 {
  text: Text,
  state: StateV1,
  pages_needed: Size,
  pages_skipped: Int,
  findings: List<Extent> = [],
}

pub type StateV1 = waiting(WaiterV1) | done | canceled | failed(Damaged)
pub data WaiterV1 { id: Int, pending: BitSet, wait_limit: Size, waited: Size = 0 }

// What a query found in one batch. A list filled `listed`, and a total filled `groups`.
pub data Findings {
  // The CSV lines that came from each page.
  listed: List<(Size, Text)> = [],
  // A subtotal for each of the query's figures. If it doesn't group rows, the only key is none.
  groups: Map<Value?, List<Subtotal>> = Map(),
}

pub Findings is Bytes { is_saved = true }

pub type Subtotal = sum(i128) | least(Value) | greatest(Value)

pub fn Findings.part(self, selection: Selection) -> Part {
  :totals(figures, _) = selection else {
    var pieces = Blocks {}
    for (_, lines) in @listed {
      pieces.bytes.extend(lines)
      pieces.end_block()
    }

    return Part { contents: :lines(@listed.map(((page, _)) => page)), pieces }
  }

  var columns = List.filled(groups.column_count(figures), List<Value>())
  for key, subtotals in @groups {
    var values: List<Value> = [key else :number(0)]
    for at, subtotal in subtotals {
      match subtotal {
        :least(value) | :greatest(value) => values.push(value)
        :sum(sum) => {
          (low, carry) = groups.split_sum(sum)
          values.push(:number(low))
          if figures[at] is :sum(_) { values.push(:number(carry)) }
        }
      }
    }

    for at, value in take values { columns[at].push(value) }
  }

  Part.of_groups(groups.combine(figures, Rows { columns: columns.map(values => Cells.of(values)) }))
}
