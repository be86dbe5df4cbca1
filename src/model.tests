// A slow, obvious model of what a query answers. It uses nothing of the program's.

// Chooses one of a column's values. They're few, so that rows tie and queries have comparisons in
// common.
pub type Pick = Int where 0 <= it < 8

// A row's id is its position in the table.
pub data Row { fee: Pick, due: Pick, office: Pick, client: Pick }

pub table Field | kind: Str {
  id            | "int"
  fee           | "money"
  due           | "date"
  office        | "text"
  client        | "text"
}

// Each amount as it's typed, and in cents. Two of the last are too much for one cell.
const fees: List<(Text, Int)> = [
  ("0", 0),
  ("0.05", 5),
  ("-0.05", -5),
  ("12.5", 1250),
  ("9.99", 999),
  ("100.00", 10_000),
  ("-120", -12_000),
  ("90000000000000000.01", 9_000_000_000_000_000_001),
]

// Dates that are written like this sort as their texts do.
const dates: List<Text> = [
  "2027-04-15", "2027-04-16", "2027-10-15", "2026-12-31", "2027-01-01", "2028-02-29", "1969-12-31",
  "2100-03-01",
]

// These begin alike, and most of them differ only in their last few bytes.
const offices: List<Text> = [
  "Springfield 1",
  "Springfield 10",
  "Springfield 2",
  "Springfield 12345678",
  "Springfield 123456789",
  "Springfield",
  "Springdale 1",
  "field 1",
]

// Some of these contain others, and some need quotes in CSV or in a query.
const clients: List<Text> = [
  "Baker",
  "Baker, Inc.",
  "",
  "O'Neil",
  "baker",
  "Zoë \"Z\" O'Neil and the Baker family",
  "ë",
  "Two\nlines",
]

// Ids and amounts are ordered by `number`, and the others by `text`, which is what an answer shows.
data Cell { number: Int = 0, text: Text }

fn Cell.is_before(self, other: Cell) -> Bool {
  @number < other.number or @number == other.number and @text < other.text
}

fn Field.cell(self, pick: Int) -> Cell {
  match self {
    :id => Cell { number: pick, text: "{pick}" }
    :fee => Cell { number: fees[pick].1, text: amount(fees[pick].1) }
    :due => Cell { text: dates[pick] }
    :office => Cell { text: offices[pick] }
    :client => Cell { text: clients[pick] }
  }
}

fn Field.typed(self, pick: Int) -> Text {
  if self is :fee { fees[pick].0 } else { @cell(pick).text }
}

fn Field.pick_in(self, id: Int, row: Row) -> Int {
  match self {
    :id => id
    :fee => row.fee
    :due => row.due
    :office => row.office
    :client => row.client
  }
}

fn Field.cell_in(self, rows: [Row], id: Int) -> Cell { @cell(@pick_in(id, rows[id])) }

fn amount(cents: i128) -> Text {
  digits = "{cents.abs()}".pad_start(3, '0')
  sign = if cents < 0 { "-" } else { "" }
  "{sign}{digits.first_bytes(digits.size - 2)}.{digits.last_bytes(2)}"
}

fn csv_line(texts: [Text]) -> Text {
  cells = texts.map(text => if text.has(',') or text.has('"') or text.has('\n') {
    "\"" + text.replace("\"", "\"\"") + "\""
  } else {
    copy text
  })

  cells.join(",") + "\n"
}

pub fn columns() -> Text {
  Field.all.map(field => "{field.name}:{field.kind}").join(" ")
}

pub fn csv_of(rows: [Row], first_id: Int) -> Text {
  var text = csv_line(Field.all.map(field => "{field.name}"))
  for at, row in rows {
    text.add(csv_line(Field.all.map(field => field.typed(field.pick_in(first_id + at, row)))))
  }

  text
}

pub table Sign | symbol: Str {
  equal        | "="
  unequal      | "!="
  below        | "<"
  at_most      | "<="
  above        | ">"
  at_least     | ">="
}

pub type Test =
  | compare(Field, Sign, Pick)
  | office_contains(Pick)
  | client_contains(Pick)
  | both(Test, Test)
  | either(Test, Test)
  | opposite(Test)

// Returns every test that makes just one comparison.
pub fn simple_tests() -> List<Test> {
  var tests = List<Test>()
  for pick in 0..8 {
    tests.extend([:office_contains(pick), :client_contains(pick)])
    for field in Field.all {
      for sign in Sign.all { tests.push(:compare(field, sign, pick)) }
    }
  }

  tests
}

// Spreads the ids that tests name over more of the table.
fn operand(field: Field, pick: Pick) -> Int {
  if field is :id { pick * 3 } else { pick }
}

fn literal(field: Field, pick: Pick) -> Text {
  "'" + field.typed(operand(field, pick)).replace("'", "''") + "'"
}

fn Test.written(self) -> Text {
  match self {
    :compare(field, sign, pick) => "{field.name} {sign.symbol} {literal(field, pick)}"
    :office_contains(pick) => "office contains {literal(:office, pick)}"
    :client_contains(pick) => "client contains {literal(:client, pick)}"
    :both(left, right) => "({left.written()} and {right.written()})"
    :either(left, right) => "({left.written()} or {right.written()})"
    :opposite(inner) => "not {inner.written()}"
  }
}

fn Test.passes(self, rows: [Row], id: Int) -> Bool {
  match self {
    :both(left, right) => left.passes(rows, id) and right.passes(rows, id)
    :either(left, right) => left.passes(rows, id) or right.passes(rows, id)
    :opposite(inner) => not inner.passes(rows, id)
    :office_contains(pick) => offices[rows[id].office].contains(offices[pick])
    :client_contains(pick) => clients[rows[id].client].contains(clients[pick])
    :compare(field, sign, pick) => {
      (cell, wanted) = (field.cell_in(rows, id), field.cell(operand(field, pick)))
      match sign {
        :equal => cell == wanted
        :unequal => cell != wanted
        :below => cell.is_before(wanted)
        :at_most => cell.is_before(wanted) or cell == wanted
        :above => wanted.is_before(cell)
        :at_least => wanted.is_before(cell) or cell == wanted
      }
    }
  }
}

pub type Shape = listing | total | total_by(Field)
pub data Question { shape: Shape, test: Test }

const figures = "count,sum(fee),min(id),max(fee),min(due),max(due),min(office),max(client)"

pub fn Question.written(self) -> Text {
  selection: Text = match @shape {
    :listing => "list *"
    :total => "total {figures}"
    :total_by(field) => "total {figures} by {field.name}"
  }

  "{selection} where {@test.written()}"
}

// Returns the ids of the rows that pass its test.
fn Question.matches(self, rows: [Row]) -> List<Int> {
  List.filled_by(rows.size, id => id).filter(id => @test.passes(rows, id))
}

pub fn Question.answer(self, rows: [Row]) -> Text {
  ids = @matches(rows)
  match @shape {
    :listing => {
      var text = "id,fee,due,office,client\n"
      for id in ids {
        text.add(csv_line(Field.all.map(field => field.cell_in(rows, id).text)))
      }

      text
    }
    :total => "{figures}\n{csv_line(totals(rows, ids))}"
    :total_by(field) => {
      var text = "{field.name},{figures}\n"
      groups = ids.group_by(id => field.cell_in(rows, id))
      for key in sorted(groups.keys()) {
        text.add(csv_line([copy key.text] + totals(rows, groups[key])))
      }

      text
    }
  }
}

fn totals(rows: [Row], ids: [Int]) -> List<Text> {
  if ids.is_empty() { return ["0", "0.00", "", "", "", "", "", ""] }
  [
    "{ids.size}",
    amount(ids.sum(id => i128(fees[rows[id].fee].1))),
    least(:id, rows, ids),
    greatest(:fee, rows, ids),
    least(:due, rows, ids),
    greatest(:due, rows, ids),
    least(:office, rows, ids),
    greatest(:client, rows, ids),
  ]
}

fn least(field: Field, rows: [Row], ids: [Int]) -> Text {
  sorted(ids.map(id => field.cell_in(rows, id)))[0].text
}

fn greatest(field: Field, rows: [Row], ids: [Int]) -> Text {
  sorted(ids.map(id => field.cell_in(rows, id)))[ids.size - 1].text
}

fn sorted(take cells: List<Cell>) -> List<Cell> {
  cells.sort_with((a, b) => a.is_before(b))
  cells
}
