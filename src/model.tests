// A slow, obvious model of what a query answers and a change does. It uses nothing of the
// program's.

// Chooses one of a column's values. They're few, so that rows tie and queries have comparisons in
// common.
pub type Pick = Int where 0 <= it < 8

pub data Row { fee: Pick, due: Pick, office: Pick, client: Pick }

// A row in the table. An update may give it another's id.
pub data Stored { id: Int, row: Row }

pub fn numbered(rows: [Row], first_id: Int) -> List<Stored> {
  List.filled_by(rows.size, at => Stored { id: first_id + at, row: rows[at] })
}

pub table Field | kind: Str {
  id            | "int"
  fee           | "money"
  due           | "date"
  office        | "text"
  client        | "text"
}

// Each amount as it's typed, and in cents. Two of the last are too much for one cell.
const fees: List<(Text, Int)> = [
  ("0", 0),
  ("0.05", 5),
  ("-0.05", -5),
  ("12.5", 1250),
  ("9.99", 999),
  ("100.00", 10_000),
  ("-120", -12_000),
  ("90000000000000000.01", 9_000_000_000_000_000_001),
]

// Dates that are written like this sort as their texts do.
const dates: List<Text> = [
  "2027-04-15", "2027-04-16", "2027-10-15", "2026-12-31", "2027-01-01", "2028-02-29", "1969-12-31",
  "2100-03-01",
]

// These begin alike, and most of them differ only in their last few bytes.
const offices: List<Text> = [
  "Springfield 1",
  "Springfield 10",
  "Springfield 2",
  "Springfield 12345678",
  "Springfield 123456789",
  "Springfield",
  "Springdale 1",
  "field 1",
]

// Some of these contain others, and some need quotes in CSV or in a query.
const clients: List<Text> = [
  "Baker",
  "Baker, Inc.",
  "",
  "O'Neil",
  "baker",
  "Zoë \"Z\" O'Neil and the Baker family",
  "ë",
  "Two\nlines",
]

// Ids and amounts are ordered by `number`, and the others by `text`, which is what an answer shows.
data Cell { number: Int = 0, text: Text }

fn Cell.is_before(self, other: Cell) -> Bool {
  @number < other.number or @number == other.number and @text < other.text
}

fn Field.cell(self, pick: Int) -> Cell {
  match self {
    :id => Cell { number: pick, text: "{pick}" }
    :fee => Cell { number: fees[pick].1, text: amount(fees[pick].1) }
    :due => Cell { text: dates[pick] }
    :office => Cell { text: offices[pick] }
    :client => Cell { text: clients[pick] }
  }
}

fn Field.typed(self, pick: Int) -> Text {
  if self is :fee { fees[pick].0 } else { @cell(pick).text }
}

fn Field.pick_in(self, id: Int, row: Row) -> Int {
  match self {
    :id => id
    :fee => row.fee
    :due => row.due
    :office => row.office
    :client => row.client
  }
}

fn Field.cell_in(self, rows: [Stored], at: Int) -> Cell {
  @cell(@pick_in(rows[at].id, rows[at].row))
}

fn amount(cents: i128) -> Text {
  digits = "{cents.abs()}".pad_start(3, '0')
  sign = if cents < 0 { "-" } else { "" }
  "{sign}{digits.first_bytes(digits.size - 2)}.{digits.last_bytes(2)}"
}

fn csv_line(texts: [Text]) -> Text {
  cells = texts.map(text => if text.has(',') or text.has('"') or text.has('\n') {
    "\"" + text.replace("\"", "\"\"") + "\""
  } else {
    copy text
  })

  cells.join(",") + "\n"
}

pub fn columns() -> Text {
  Field.all.map(field => "{field.name}:{field.kind}").join(" ")
}

pub fn csv_of(rows: [Row], first_id: Int) -> Text {
  var text = csv_line(Field.all.map(field => "{field.name}"))
  for at, row in rows {
    text.add(csv_line(Field.all.map(field => field.typed(field.pick_in(first_id + at, row)))))
  }

  text
}

pub table Sign | symbol: Str {
  equal        | "="
  unequal      | "!="
  below        | "<"
  at_most      | "<="
  above        | ">"
  at_least     | ">="
}

pub type Test =
  | compare(Field, Sign, Pick)
  | office_contains(Pick)
  | client_contains(Pick)
  | both(Test, Test)
  | either(Test, Test)
  | opposite(Test)

// Returns every test that makes just one comparison.
pub fn simple_tests() -> List<Test> {
  var tests = List<Test>()
  for pick in 0..8 {
    tests.extend([:office_contains(pick), :client_contains(pick)])
    for field in Field.all {
      for sign in Sign.all { tests.push(:compare(field, sign, pick)) }
    }
  }

  tests
}

// Spreads the ids that tests name over more of the table.
fn operand(field: Field, pick: Pick) -> Int {
  if field is :id { pick * 3 } else { pick }
}

fn literal(field: Field, pick: Pick) -> Text {
  "'" + field.typed(operand(field, pick)).replace("'", "''") + "'"
}

fn Test.written(self) -> Text {
  match self {
    :compare(field, sign, pick) => "{field.name} {sign.symbol} {literal(field, pick)}"
    :office_contains(pick) => "office contains {literal(:office, pick)}"
    :client_contains(pick) => "client contains {literal(:client, pick)}"
    :both(left, right) => "({left.written()} and {right.written()})"
    :either(left, right) => "({left.written()} or {right.written()})"
    :opposite(inner) => "not {inner.written()}"
  }
}

fn Test.passes(self, rows: [Stored], at: Int) -> Bool {
  match self {
    :both(left, right) => left.passes(rows, at) and right.passes(rows, at)
    :either(left, right) => left.passes(rows, at) or right.passes(rows, at)
    :opposite(inner) => not inner.passes(rows, at)
    :office_contains(pick) => offices[rows[at].row.office].contains(offices[pick])
    :client_contains(pick) => clients[rows[at].row.client].contains(clients[pick])
    :compare(field, sign, pick) => {
      (cell, wanted) = (field.cell_in(rows, at), field.cell(operand(field, pick)))
      match sign {
        :equal => cell == wanted
        :unequal => cell != wanted
        :below => cell.is_before(wanted)
        :at_most => cell.is_before(wanted) or cell == wanted
        :above => wanted.is_before(cell)
        :at_least => wanted.is_before(cell) or cell == wanted
      }
    }
  }
}

pub type Shape = listing | first(rows: Pick) | total | total_by(Field)
pub data Question { shape: Shape, test: Test }

const figures = "count,sum(fee),min(id),max(fee),min(due),max(due),min(office),max(client)"

pub fn Question.written(self) -> Text {
  selection: Text = match @shape {
    :listing | :first(_) => "list *"
    :total => "total {figures}"
    :total_by(field) => "total {figures} by {field.name}"
  }

  ending: Text = if @shape is :first(count) { " limit {count}" } else { "" }
  "{selection} where {@test.written()}{ending}"
}

// Returns the places of the rows that pass its test.
fn Question.matches(self, rows: [Stored]) -> List<Int> {
  List.filled_by(rows.size, at => at).filter(at => @test.passes(rows, at))
}

pub fn Question.answer(self, rows: [Stored]) -> Text {
  places = @matches(rows)
  match @shape {
    :listing => listed(rows, places)
    :first(count) => listed(rows, places.first_items(count))
    :total => "{figures}\n{csv_line(totals(rows, places))}"
    :total_by(field) => {
      var text = "{field.name},{figures}\n"
      groups = places.group_by(at => field.cell_in(rows, at))
      for key in sorted(groups.keys()) {
        text.add(csv_line([copy key.text] + totals(rows, groups[key])))
      }

      text
    }
  }
}

fn listed(rows: [Stored], places: [Int]) -> Text {
  var text = "id,fee,due,office,client\n"
  for at in places {
    text.add(csv_line(Field.all.map(field => field.cell_in(rows, at).text)))
  }

  text
}

fn totals(rows: [Stored], places: [Int]) -> List<Text> {
  if places.is_empty() { return ["0", "0.00", "", "", "", "", "", ""] }
  [
    "{places.size}",
    amount(places.sum(at => i128(fees[rows[at].row.fee].1))),
    least(:id, rows, places),
    greatest(:fee, rows, places),
    least(:due, rows, places),
    greatest(:due, rows, places),
    least(:office, rows, places),
    greatest(:client, rows, places),
  ]
}

fn least(field: Field, rows: [Stored], places: [Int]) -> Text {
  sorted(places.map(at => field.cell_in(rows, at)))[0].text
}

fn greatest(field: Field, rows: [Stored], places: [Int]) -> Text {
  sorted(places.map(at => field.cell_in(rows, at)))[places.size - 1].text
}

fn sorted(take cells: List<Cell>) -> List<Cell> {
  cells.sort_with((a, b) => a.is_before(b))
  cells
}

// Updates the fields that have a pick, or deletes if none has.
pub data Edit { picks: Map<Field, Pick>, test: Test }

// Returns the command and its operand.
pub fn Edit.written(self) -> List<Text> {
  values = @picks.map((field, pick) => "{field.name} = {literal(field, pick)}").join(", ")
  [if @picks.is_empty() { "delete" } else { "update" }, "{values} where {@test.written()}"]
}

// Returns what the command prints.
pub fn Edit.apply(self, edit rows: List<Stored>) -> Text {
  before = rows.take()
  var count = 0
  for at, stored in before {
    if not @test.passes(before, at) {
      rows.push(stored)
      continue
    }

    count += 1
    if not @picks.is_empty() { rows.push(stored.updated(@picks)) }
  }

  "{@written()[0]}d {count} {if count == 1 { "row" } else { "rows" }}\n"
}

fn Stored.updated(self, picks: Map<Field, Pick>) -> Stored {
  Stored {
    id: picks.get(:id).map(pick => operand(:id, pick)) else @id,
    row: Row {
      fee: picks.get(:fee) else @row.fee,
      due: picks.get(:due) else @row.due,
      office: picks.get(:office) else @row.office,
      client: picks.get(:client) else @row.client,
    },
  }
}
