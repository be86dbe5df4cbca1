import ./schema { Value }

fn read_query(text: Str) -> Query {
  parse(text, Schema.parse(["id:int", "client:text", "fee:money", "due:date", "notes:text"]))
}

fn condition_of(text: Str) -> Condition { read_query("list id where {text}").condition }

fn compare(column: Size, operator: Operator, value: Value) -> Condition {
  :compare(Comparison { column, operator, value })
}

expect read_query("list *") == Query { selection: :rows([0, 1, 2, 3, 4]), condition: :all([]) }
expect read_query(" list fee ,id ").selection == :rows([2, 0])

expect read_query("total count, sum(fee), min(due), max(client) by notes").selection
  == :totals([:count, :sum(2), :min(3), :max(1)], 4)

expect condition_of("fee<=12.5") == compare(2, :at_most, :number(1250))
expect condition_of("due > 1970-01-03") == compare(3, :above, :number(2))
expect condition_of("client contains 'O''Neil, '") == compare(1, :contains, :text("O'Neil, "))
expect condition_of("notes != ''") == compare(4, :unequal, :text(""))

test "not binds before and, and and before or" {
  (one, two, three) = (condition_of("id = 1"), condition_of("id = 2"), condition_of("id = 3"))
  expect condition_of("not id = 1 and id = 2 or id = 3")
    == :any([:all([:negated(one), two]), three])
  expect condition_of("not (id = 1 or id = 2) and id = 3")
    == :all([:negated(:any([one, two])), three])
}

test "a mistake is refused with its position" {
  (text, problem) = each(
    ("", "expected list or total, at character 1"),
    ("list id, name", "there's no column named name, at character 10"),
    ("list id by due", "expected the end of the query, at character 9"),
    ("total id", "expected count, sum, min or max, at character 7"),
    ("total sum(due)", "only an int or money column has a sum, at character 7"),
    ("list id where", "expected a column, at character 14"),
    ("list id where id is 1", "expected =, !=, <, <=, >, >= or contains, at character 18"),
    ("list id where id contains 1", "only a text column can contain something, at character 18"),
    ("list id where id = 1.5", "expected a whole number, at character 20"),
    ("list id where client =", "expected a value, at character 23"),
    ("list id where client = 'é", "expected a closing quote, at character 26"),
    ("list id where {"(".repeat(300)}", "the condition is nested too deeply"),
  )
  expect read_query(text) fails Refusal { message: "{problem} of: {text}" }
}

test "any text is read or refused" (cut: u8, inserted: Text) {
  valid = "total count, sum(fee) by due where not (id >= 1 or client contains 'a''b') and fee < 2"
  at = cut % (valid.size + 1)
  _ = read_query("{valid[..at]}{inserted}{valid[at..]}") catch Refusal { .. } { return }
}
