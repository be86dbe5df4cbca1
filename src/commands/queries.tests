// Submitting, canceling and forgetting queries.
import server/scenarios {
  check_all_or_nothing, check_concurrent, power_loss, read_file_bytes, run_command,
}
import ../main {
  Concurrent, create, fees, fees_answer, namesakes, open_returns, open_returns_answer, output,
  refused, with_machine, with_scan_under_way, with_table,
}

const all_state: List<Text> = [
  "db status", "db report", "db answer 1", "db answer 2", "db answer 3",
]

test "queries are queued together, or refused together" with scenarios {
  with_table(() => {
    expect run_command("db submit 'list id' 'list name'")
      == refused("there's no column named name, at character 6 of: list name")
    expect output("db submit 'list id' 'total count where id = 3'") == "1\n2\n"
    expect output("db status") == """
      id  state    route  pages  query
      1   waiting  scan   0/4    list id
      2   waiting  index  0/1    total count where id = 3

      """
  })
}

test "queries are queued whole or not at all" with scenarios {
  with_table(() => check_all_or_nothing("db submit 'list id' 'list fee'", reads: ["db status"]))
}

test "a text column's name is refused as a value, unless it's in quotes" with scenarios {
  with_machine(() => {
    _ = output("db create id:int client:text preparer:text status:text due:date --page-rows 2")
    expect output("db load -", namesakes) == "loaded 4 rows\n"
    for (command, word) in [
      ("delete 'where client != preparer'", "preparer"),
      ("update 'status = filed, client = preparer where id = 1'", "preparer"),
      (
        "submit 'total count' 'list id where id > 0 and not (client contains status) limit 2'",
        "status",
      ),
      ("ask 'total count where status < client'", "client"),
    ] {
      outcome = run_command("db {command}")
      expect outcome.exit_code == 1 and outcome.stdout == ""
      expect outcome.stderr.starts_with("sharescan: {word} is a column")
        and outcome.stderr.contains("quotes")
    }

    expect output(`db submit "total count where client != 'preparer'"`) == "1\n"
    expect output(`db ask "list id where client = 'preparer' or client = Preparer or status = due"`)
      == "id\n2\n3\n4\n"
    expect output("db ask 'list *'") == namesakes
  })
}

test "a query covers the rows that were there when it was submitted" with scenarios {
  with_machine(() => {
    _ = output(create)
    for _ in 0..3 {
      _ = output("db submit 'total count'")
      _ = output("db load queue.csv")
    }

    _ = output("db run")
    expect [1, 2, 3].map(id => output("db answer {id}"))
      == ["count\n0\n", "count\n7\n", "count\n14\n"]
  })
}

test "a query never outlasts the rows that it covers" with scenarios {
  commands: List<Text> = ["db load queue.csv", "db submit 'total count'"]
  with_table(() => {
    _ = simulate(() => commands.map(command => run_command(command)))
    power_loss()
    _ = output("db run")
    if output("db status").contains("total count") {
      rows = output("db describe").lines().last() else panic("it ends with the size")
      expect output("db answer 1") == "count\n{rows.cut(' ').0}\n"
    }
  })
}

test "a canceled query gets no more pages, and the others keep their answers" with scenarios {
  with_table(() => {
    _ = output("db submit 'list *' {fees}")
    _ = output("db run --reads 2")
    expect run_command("db forget 1") == refused("query 1 is still waiting, so cancel it first")
    expect output("db cancel 1") == "" and output("db cancel 1") == ""
    expect output("db run --trace") == "page 2 for 2\npage 3 for 2\n"
    expect run_command("db answer 1") == refused("query 1 was canceled")
    expect run_command("db cancel 2") == refused("query 2 has already ended")
    expect run_command("db cancel 3") == refused("there's no query 3")
    expect output("db answer 2") == fees_answer
  })
}

test "findings are deleted once every query that shares them is forgotten" with scenarios {
  with_table(() => {
    _ = output("db submit {open_returns} {fees}")
    _ = output("db run")
    expect run_command("db forget 1 3") == refused("there's no query 3")
    expect output("db answer 1") == open_returns_answer

    _ = output("db forget 1")
    expect run_command("db answer 1") == refused("there's no query 1")
    expect output("db answer 2") == fees_answer

    expect read_file_bytes("db/findings/0") is not none
    _ = output("db forget 1 2")
    expect read_file_bytes("db/findings/0") is none
    expect output("db submit {fees}") == "3\n"
  })
}

test "canceling or forgetting happens whole or not at all" with scenarios {
  command = each("db cancel 2", "db forget 1")
  with_scan_under_way(() => check_all_or_nothing(command, reads: all_state))
}

test "two commands at once act as if one ran after the other" (
  first: Concurrent,
  second: Concurrent,
) with scenarios {
  with_scan_under_way(() => check_concurrent(first.arguments, second.arguments, reads: all_state))
}
