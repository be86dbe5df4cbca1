// An index says which pages have each value of a column.
//
// It's made of sorted runs, each for a stretch of pages and cut into leaves. The catalog has every
// leaf's range of values, so a search reads only the leaves that may have something for it.
import bytes { Bytes }
import ./files { Extent, Packer }
import ./page { Page }
import ./schema { Value }

pub data Index { column: Size, leaves: List<LeafRange> = [] }
pub data LeafRange { low: Value, high: Value, extent: Extent }

pub data Entry { value: Value, pages: List<Size> }
pub data Leaf { entries: List<Entry> }

pub Leaf is Bytes { is_saved = true }

// The entries of a run that hasn't been written yet.
pub type Run { column: Size, pages_by_value: Map<Value, List<Size>> = Map() }

pub fn Run.new(column: Size) -> Run { Run { column } }

pub fn Run.add(edit self, number: Size, page: Page) {
  for value in page.columns[@column].values {
    @pages_by_value.get_or_insert(value, []).push(number)
  }
}

// Cuts the run into leaves. A leaf ends once it lists `leaf_size` page numbers.
pub fn Run.pack(self, edit packer: Packer, leaf_size: Int) -> List<LeafRange> {
  var values = @pages_by_value.keys()
  values.sort_with((a, b) => a.is_before(b))

  var ranges = List<LeafRange>(), leaf = Leaf { entries: [] }, listed = 0
  for at, value in values {
    pages = @pages_by_value[value]
    leaf.entries.push(Entry { value, pages })
    listed += pages.size
    if listed >= leaf_size or at == values.size - 1 {
      ranges.push(LeafRange { low: leaf.entries[0].value, high: value, extent: packer.pack(leaf) })
      leaf.entries.clear()
      listed = 0
    }
  }

  ranges
}

test "a run is sorted, and cut into leaves" {
  var run = Run(0), packer = Packer(:indexes, 0)
  run.add(7, Page.of([[:number(30)], [:number(10)], [:number(30)]]))
  run.add(8, Page.of([[:number(40)], [:number(20)], [:number(10)]]))
  ranges = run.pack(edit packer, 3)
  expect ranges.map(range => (range.low, range.high))
    == [(Value.number(10), Value.number(20)), (Value.number(30), Value.number(40))]
  expect bytes.try_decode<Leaf>(packer.take_bytes()[..ranges[0].extent.size]) == Leaf {
    entries: [
      Entry { value: :number(10), pages: [7, 8] },
      Entry { value: :number(20), pages: [8] },
    ],
  }
}
