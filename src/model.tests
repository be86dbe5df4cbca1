// A slow, obvious model of what a query answers. It uses nothing of the program's.

// Few values, so that rows tie and queries have comparisons in common.
pub type Small = Int where 0 <= it <= 3

// A row's id is its position in the table.
pub data Row { fee: Small, office: Small }

pub type Field = id | fee | office

pub table Sign | symbol: Str {
  equal        | "="
  unequal      | "!="
  below        | "<"
  at_most      | "<="
  above        | ">"
  at_least     | ">="
}

pub type Test = compare(Field, Sign, Small) | both(Test, Test) | either(Test, Test) | opposite(Test)

pub type Shape = listing | total | total_by_office
pub data Question { shape: Shape, test: Test }

// Offices are text, and the others are numbers.
pub const columns = "id:int fee:int office:text"

pub fn csv_of(rows: [Row], first_id: Int) -> Text {
  var text = "id,fee,office\n"
  for at, row in rows { text.add("{first_id + at},{row.fee},{row.office}\n") }
  text
}

// Spreads the ids that tests name over more of the table.
fn operand(field: Field, number: Small) -> Int {
  if field is :id { number * 3 } else { number }
}

fn Test.written(self) -> Text {
  match self {
    :compare(field, sign, number) => "{field.name} {sign.symbol} {operand(field, number)}"
    :both(left, right) => "({left.written()} and {right.written()})"
    :either(left, right) => "({left.written()} or {right.written()})"
    :opposite(inner) => "not {inner.written()}"
  }
}

fn Test.passes(self, id: Int, row: Row) -> Bool {
  match self {
    :both(left, right) => left.passes(id, row) and right.passes(id, row)
    :either(left, right) => left.passes(id, row) or right.passes(id, row)
    :opposite(inner) => not inner.passes(id, row)
    :compare(field, sign, number) => {
      cell: Int = match field {
        :id => id
        :fee => row.fee
        :office => row.office
      }

      difference = cell - operand(field, number)
      match sign {
        :equal => difference == 0
        :unequal => difference != 0
        :below => difference < 0
        :at_most => difference <= 0
        :above => difference > 0
        :at_least => difference >= 0
      }
    }
  }
}

pub fn Question.written(self) -> Text {
  selection = match @shape {
    :listing => "list id, fee"
    :total => "total count, sum(fee), min(id), max(id)"
    :total_by_office => "total count, sum(fee), min(id), max(id) by office"
  }

  "{selection} where {@test.written()}"
}

pub fn Question.answer(self, rows: [Row]) -> Text {
  ids = List.filled_by(rows.size, id => id).filter(id => @test.passes(id, rows[id]))
  match @shape {
    :listing => "id,fee\n" + ids.map(id => "{id},{rows[id].fee}\n").join("")
    :total => "count,sum(fee),min(id),max(id)\n{totals(rows, ids)}"
    :total_by_office => {
      var text = "office,count,sum(fee),min(id),max(id)\n"
      for office in 0..=3 {
        group = ids.filter(id => rows[id].office == office)
        if not group.is_empty() { text.add("{office},{totals(rows, group)}") }
      }

      text
    }
  }
}

fn totals(rows: [Row], ids: [Int]) -> Text {
  if ids.is_empty() { return "0,0,,\n" }
  "{ids.size},{ids.sum(id => Int(rows[id].fee))},{ids[0]},{ids[ids.size - 1]}\n"
}
