// A table's columns, and the values that they hold.
import time
import ./refusal { Refusal }

// Money is held as a number of cents and a date as its day's number, so both compare as numbers.
pub type Value = number(Int) | text(Text)

// Text is ordered by its bytes. A column never mixes numbers and text.
pub fn Value.is_before(self, other: Value) -> Bool {
  match self {
    :number(mine) => other is not :number(theirs) or mine < theirs
    :text(mine) => other is :text(theirs) and mine < theirs
  }
}

pub table Kind | description: Str {
  int          | "a whole number"
  money        | "an amount such as 12.50"
  date         | "a date such as 2027-04-15"
  text         | "text"
}

type Money = Decimal(2)

pub fn Kind.parse(self, written: Str) -> Value? {
  match self {
    :int => :number(try written.to_int())
    :money => :number((try Money.read(written)).units)
    :date => :number((try time.Date.parse(written)).day_number())
    :text => :text(written)
  }
}

pub fn Kind.format(self, value: Value) -> Text {
  match value {
    :text(text) => text
    :number(number) => @format_number(number)
  }
}

// This takes an i128 because a sum can be larger than any one value.
pub fn Kind.format_number(self, number: i128) -> Text {
  match self {
    :int => "{number}"
    :money => {
      sign = if number < 0 { "-" } else { "" }
      "{sign}{number.abs() / 100}.{Int(number.abs() % 100).zero_pad(2)}"
    }
    :date => "{time.Date.from_day_number(Int(number))}"
    :text => panic("a text column holds no numbers")
  }
}

pub data Column { name: Text, kind: Kind }
pub data Schema { columns: List<Column> }

pub const name_characters = ascii_set_where(c => c is 'a'..='z' | 'A'..='Z' | '0'..='9' | '_')

// Reads declarations such as "due:date".
pub fn Schema.parse(declarations: [Text]) -> Schema {
  var schema = Schema { columns: [] }
  for declaration in declarations {
    (name, kind_name) = declaration.cut(':')
    kind = Kind.from_name(kind_name else "")
      else fail Refusal { message: "'{declaration}' has to end in :int, :money, :date or :text" }

    // A query that began a condition with a column called "not" could be read in two ways.
    if name.is_empty() or name.skip(0, name_characters) < name.size or name == "not" {
      fail Refusal { message: "'{name}' can't be a column's name" }
    }

    if schema.find(name) is not none { fail Refusal { message: "two columns are named {name}" } }
    schema.columns.push(Column { name, kind })
  }

  schema
}

pub fn Schema.find(self, name: Str) -> Size? { @columns.find_where(column => column.name == name) }

pub fn Schema.format(self, column: Size, value: Value) -> Text {
  @columns[column].kind.format(value)
}
