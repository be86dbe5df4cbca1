import csv
import random
import ./samples { any_column }
import ./schema { Value }

fn expect_plain_lines(kinds: [Kind], columns: [List<Value>]) {
  count = columns[0].size
  var expected = "before\n", printed: List<u8> = copy "before\n".bytes
  for row in 0..count {
    line = List.filled_by(kinds.size, at => kinds[at].format(columns[at][row]))
    csv.add_exact_row(edit expected, line, ',', :lf)
  }

  printer = Printer(Rows { columns: columns.map(values => Cells.of(values)) }, kinds)
  printer.add_lines(0, count / 3, edit printed)
  printer.add_lines(count / 3, count, edit printed)
  expect printed.utf8() == expected
}

test "rows are printed as the plain way prints them" (seed: u32, first: Kind, others: List<Kind>) {
  var rng = random.new(seed)
  kinds: List<Kind> = [first] + others.first_items(3).list()
  count = 1 + rng.below(100)
  expect_plain_lines(kinds, kinds.map(kind => any_column(edit rng, kind, count)))
}

test "any number is printed as the plain way prints it" (number: Int, digits: u8) {
  for kind in [Kind.int, Kind.money] {
    expect_plain_lines([kind], [[:number(number), :number(number / 10.pow(digits % 19))]])
  }
}

test "any text is printed as the plain way prints it" (text: Text) {
  expect_plain_lines([:text], [[:text(text)]])
  expect_plain_lines([:text, :text], [[:text(text)], [:text("")]])
}

test "texts that need quotes only at the start or alone are printed as the plain way prints them" {
  text: Text = each("", "\\.", "\\", "\u{feff}x", "x\u{feff}", "\u{feff}a longer one", "\0a")
  expect_plain_lines([:text], [[:text(text), :text(text + "1")]])
  expect_plain_lines([:text], [[:text(text), :text(text + "12345678")]])
  expect_plain_lines([:text, :int], [[:text(text)], [:number(1)]])
}

test "the first and last dates that can be loaded are printed as the plain way prints them" {
  dates = ["0000-01-01", "0001-01-01", "0999-12-31", "9999-12-31"].filter_map(
    date => Kind.date.parse(date)
  )
  expect_plain_lines([:date], [dates])
}
