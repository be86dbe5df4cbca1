fn columns() -> Schema {
  Schema.parse(["id:int", "client:text", "fee:money", "due:date", "notes:text"])
}

fn read_query(text: Str) -> Query { parse(text, columns()) }

fn condition_of(text: Str) -> Condition { read_query("list id where {text}").condition }

fn compare(column: Size, operator: Operator, value: Value) -> Condition {
  :compare(Comparison { column, operator, value })
}

expect read_query("list *") == Query { selection: :rows([0, 1, 2, 3, 4]), condition: :all([]) }
expect read_query(" list fee ,id ").selection == :rows([2, 0])

expect read_query("total count, sum(fee), min(due), max(client) by notes").selection
  == :totals([:count, :sum(2), :min(3), :max(1)], 4)

expect condition_of("fee<=12.5") == compare(2, :at_most, :number(1250))
expect condition_of("due > 1970-01-03") == compare(3, :above, :number(2))
expect condition_of("client contains 'O''Neil, '") == compare(1, :contains, :text("O'Neil, "))
expect condition_of("notes != ''") == compare(4, :unequal, :text(""))

test "not binds before and, and and before or" {
  (one, two, three) = (condition_of("id = 1"), condition_of("id = 2"), condition_of("id = 3"))
  expect condition_of("not id = 1 and id = 2 or id = 3")
    == :any([:all([:negated(one), two]), three])
  expect condition_of("not (id = 1 or id = 2) and id = 3")
    == :all([:negated(:any([one, two])), three])
}

test "a mistake is refused with its position" {
  (text, problem) = each(
    ("", "expected list or total, at character 1"),
    ("list id, name", "there's no column named name, at character 10"),
    ("list id by due", "expected the end of the query, at character 9"),
    ("total id", "expected count, sum, min or max, at character 7"),
    ("total sum(due)", "only an int or money column has a sum, at character 7"),
    ("list id where", "expected a column, at character 14"),
    ("list id where id is 1", "expected =, !=, <, <=, >, >= or contains, at character 18"),
    ("list id where id contains 1", "only a text column can contain something, at character 18"),
    ("list id where id = 1.5", "expected a whole number, at character 20"),
    ("list id where client =", "expected a value, at character 23"),
    ("list id where client = 'é", "expected a closing quote, at character 26"),
    ("list id where {"(".repeat(300)}", "the condition is nested too deeply"),
  )
  expect read_query(text) fails Refusal { message: "{problem} of: {text}" }
}

expect read_query("list id limit 0").limit == 0
expect read_query("list id where id = 1 limit 9223372036854775807 ").limit == Int.max_value()

test "a limit has to be a whole number that isn't negative" {
  text = "list id limit " + each("", "-1", "1.5", "1e3", "5x", "all", "'5'", "9223372036854775808")
  expect read_query(text) fails Refusal {
    message: "expected a whole number from 0 to 9223372036854775807, at character 15 of: {text}",
  }
}

test "a limit comes only at the end of a list" {
  (text, problem) = each(
    ("list id limit 1 where id = 1", "expected the end of the query, at character 17"),
    ("list id limit 1 limit 1", "expected the end of the query, at character 17"),
    ("list id limit 1,000", "expected the end of the query, at character 16"),
    ("list id limit1", "expected the end of the query, at character 9"),
    ("list id where client = limit 1", "expected the end of the query, at character 30"),
    ("total count limit 1", "only a list can have a limit, at character 13"),
    ("total count by id where id = 1 limit 1", "only a list can have a limit, at character 32"),
  )
  expect read_query(text) fails Refusal { message: "{problem} of: {text}" }
}

test "a change can't have a limit" {
  expect parse_delete("where id = 1 limit 1", columns()) fails Refusal {
    message: "only a list can have a limit, at character 14 of: where id = 1 limit 1",
  }

  expect parse_update("id = 2 where id = 1 limit 1", columns()) fails Refusal {
    message: "only a list can have a limit, at character 21 of: id = 2 where id = 1 limit 1",
  }
}

test "a column or a value may be called limit" {
  schema = Schema.parse(["limit:text"])
  whole = Query { selection: :rows([0]), condition: compare(0, :equal, :text("limit")) }
  expect parse("list limit where limit = 'limit'", schema) == whole
  limited = Query { ..whole, limit: 2 }
  expect parse("list limit where limit = 'limit' limit 2", schema) == limited
  expect parse("list note where note = limit limit 2", Schema.parse(["note:text"])) == limited
  expect parse_saved("list limit where limit = limit", schema) == whole
  expect parse_saved("list limit where limit = limit limit 2", schema) == limited
  expect parse("list limit limit 2", schema).limit == 2
  expect parse("total count by limit", schema).selection == :totals([:count], 0)
  expect parse_update("limit = 'limit' where limit = 'limit'", schema).condition == whole.condition
}

test "any text is read or refused" (cut: u8, inserted: Text) {
  valid = "total count, sum(fee) by due where not (id >= 1 or client contains 'a''b') and fee < 2"
  at = cut % (valid.size + 1)
  _ = read_query("{valid[..at]}{inserted}{valid[at..]}") catch Refusal { .. } { return }
}

test "a change has values and a condition as a query does" {
  values = Map.of_pairs([(Size(1), Value.text("a, 'b' where")), (Size(2), Value.number(12_000))])
  expect parse_update("client = 'a, ''b'' where',fee=120 where id = 1 or id = 2", columns())
    == Change { action: :update(values), condition: condition_of("id = 1 or id = 2") }
  expect parse_delete(" where not notes = ''", columns())
    == Change { action: :delete, condition: condition_of("not notes = ''") }
}

test "a column or a value may be called where" {
  change = each(
    parse_update("where = 'where' where where = here", Schema.parse(["where:text"])),
    parse_update("note = where where note = here", Schema.parse(["note:text"])),
  )
  expect change.action == :update(Map.of_pairs([(Size(0), Value.text("where"))]))
  expect change.condition == compare(0, :equal, :text("here"))
}

test "a mistake in an update is refused with its position" {
  (text, problem) = each(
    ("", "expected a column, at character 1"),
    ("fee = 1", "expected where, at character 8"),
    ("fee = 1 id = 2 where id = 1", "expected where, at character 9"),
    ("fee = 1 where", "expected a column, at character 14"),
    ("fee = 1 where id = 1, id = 2", "expected the end of the condition, at character 21"),
    ("name = a where id = 1", "there's no column named name, at character 1"),
    ("fee = 1, id = 2, fee = 1 where id = 1", "fee is set twice, at character 18"),
    ("fee = 1.005 where id = 1", "expected an amount such as 12.50, at character 7"),
    ("due = 2027-02-29 where id = 1", "expected a date such as 2027-04-15, at character 7"),
    ("id = 9223372036854775808 where id = 1", "expected a whole number, at character 6"),
    ("id = '' where id = 1", "expected a whole number, at character 6"),
  )
  expect parse_update(text, columns()) fails Refusal { message: "{problem} of: {text}" }
}

test "a delete is refused without its where" {
  text = each("", "id = 1", "whereid = 1")
  expect parse_delete(text, columns()) fails Refusal {
    message: "expected where, at character 1 of: {text}",
  }
}

test "any text of an update is read or refused" (cut: u8, inserted: Text) {
  valid = "fee = 2, client = 'a''b', due = 2027-04-15 where id >= 1"
  at = cut % (valid.size + 1)
  _ = parse_update("{valid[..at]}{inserted}{valid[at..]}", columns()) catch Refusal { .. } {
    return
  }
}

// Puts a value for the column `own` in each place that can have one, and returns how it's read.
fn value_read(written: Str, schema: Schema) -> Value {
  term = "own {each(Operator.all).symbol} {written}"
  text = each(term, "not {term}", "id = 1 or (id = 2 and {term})")
  last_value(match each(0..5) {
    0 => parse("list * where {text} limit 1", schema).condition
    1 => parse("total count by own where {text}", schema).condition
    2 => parse_delete("where {text}", schema).condition
    3 => parse_update("id = 1 where {text}", schema).condition
    else => {
      change = parse_update("id = 1, own = {written} where id = 1", schema)
      :update(values) = change.action else panic("it's an update")
      return values[1]
    }
  })
}

fn last_value(condition: Condition) -> Value {
  match condition {
    :compare(comparison) => comparison.value
    :negated(inner) => last_value(inner)
    :all(parts) | :any(parts) => last_value(parts[parts.size - 1])
  }
}

test "a word is the text that it spells, unless it could be meant as a column's texts" {
  kind = each(Kind.all)
  schema = Schema.parse(["id:int", "own:text", "other:{kind.name}"])
  word = each("own", "other", "Other", "others", "othe", "other.", "id")
  is_quoted = each(false, true)
  if not is_quoted and (word == "own" or word == "other" and kind is :text) {
    expect value_read(word, schema) fails Refusal { .. }
  } else {
    expect value_read(if is_quoted { "'{word}'" } else { "{word}" }, schema) == :text(word)
  }
}
