// Queries that are overdue.
import server/scenarios { power_loss }
import ../main { fees, output, reported, with_machine, with_table }

test "a query at its waiting limit is served before popular pages, even after a restart"
    with scenarios {
  with_table(() => {
    _ = output("db submit {fees} {fees}")
    _ = output("db run --reads 1")
    _ = output("db submit 'list client where id = 1' --wait-limit 2")
    expect output("db run --reads 1 --trace") == "page 1 for 1, 2\n"
    power_loss()
    expect output("db run --trace")
      == "page 2 for 1, 2\npage 0 for 3 (query 3 was overdue)\npage 3 for 1, 2\n"
  })
}

test "a query waits for just its waiting limit, which is 64 unless it has its own" with scenarios {
  (option, limit): (Str, Int) = each(("", 64), ("--wait-limit 70", 70))
  batch = each(30, 256)
  with_machine(() => {
    _ = output("db create id:int --index id --page-rows 1")
    _ = output("db load -", "id\n" + List.filled_by(80, id => "{id}\n").join(""))
    _ = output("db submit 'total count' 'total sum(id)'")
    _ = output("db run --reads 1")
    _ = output("db submit 'list id where id = 0' {option}")
    expect output("db run --trace --batch {batch}").lines()[limit]
      == "page 0 for 3 (query 3 was overdue)"
  })
}

test "ask gives its query the waiting limit that was typed" with scenarios {
  with_table(() => {
    _ = output("db ask {fees} --wait-limit 0")
    expect reported("for overdue queries") == 4
  })
}

test "of overdue queries that have waited as long, the first to arrive is served, despite a cancel"
    with scenarios {
  with_table(() => {
    _ = output(
      "db submit 'list id where id = 1' 'list id where id = 7' 'list fee where id = 2' --wait-limit 0"
    )
    _ = output("db cancel 1")
    expect output("db run --trace")
      == "page 3 for 2 (query 2 was overdue)\npage 0 for 3 (query 3 was overdue)\n"
  })
}
