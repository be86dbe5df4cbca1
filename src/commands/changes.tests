// Updates and deletes, and the queries from before and after them.
import tasks
import server/scenarios {
  CommandResult, becomes_true, check_all_or_nothing, check_concurrent, read_file_bytes, remove_file,
  run_command, set_disk_fault, start_command, write_file,
}
import ../main {
  Concurrent, create, damaged, fees, output, refused, rejected_queue, reported, with_machine,
  with_table, work_queue,
}

const table_state: List<Text> = [
  "db describe",
  "db ask 'list *'",
  "db ask 'list client where id = 3'",
  "db ask 'list client where id = 9'",
]

test "a query sees the changes that came before it, and no others" with scenarios {
  with_machine(() => {
    _ = output("{create} --index status")
    expect output("db load -", rejected_queue) == "loaded 7 rows\n"
    expect output("db submit 'list *'") == "1\n"
    _ = output("db run --reads {each(0, 2, 4)}")
    expect output("db update 'status = extended, due = 2027-10-15 where status = open'")
      == "updated 2 rows\n"
    expect output("db delete 'where status = rejected'") == "deleted 2 rows\n"
    expect output("db ask 'list *'") == """
      id,client,status,fee,due
      1,"Acme, Inc.",extended,120.00,2027-10-15
      2,Birch LLC,review,80.50,2027-04-15
      5,Elm Trust,extended,99.00,2027-10-15
      6,Fir Farm,filed,210.00,2027-03-15
      7,Gate Shop,review,60.00,2027-04-15

      """
    expect output("db run") == ""
    expect output("db answer 1") == rejected_queue
  })
}

test "a change that's refused changes nothing" with scenarios {
  (command, text, problem) = each(
    ("update", "fee = 1", "expected where, at character 8"),
    ("delete", "id = 1", "expected where, at character 1"),
    ("delete", "where name = a", "there's no column named name, at character 7"),
    ("update", "fee = 1, fee = 2 where id = 1", "fee is set twice, at character 10"),
    ("update", "fee = 1, id = x where id = 1", "expected a whole number, at character 15"),
  )
  with_table(() => {
    expect run_command("db {command} '{text}'") == refused("{problem} of: {text}")
    expect output("db ask 'list *'") == work_queue
  })
}

test "a change isn't a query, and may match no row" with scenarios {
  with_machine(() => {
    _ = output(create)
    expect output("db delete 'where fee > 0'") == "deleted 0 rows\n"
    _ = output("db load queue.csv")
    before = output("db status") + output("db report")
    expect output("db update 'fee = 1 where id = 8'") == "updated 0 rows\n"
    expect output("db delete 'where id = 7'") == "deleted 1 row\n"
    expect output("db status") + output("db report") == before
    expect output("db submit 'list id'") == "1\n"
  })
}

test "an emptied page keeps its number, and is scanned like any other" with scenarios {
  with_table(() => {
    expect output("db delete 'where id = 3 or status = review'") == "deleted 3 rows\n"
    _ = output("db load -", "id,client,status,fee,due\n8,Gray,open,1,2027-04-15\n")
    expect output("db describe").ends_with("5 rows in 5 pages\n")
    _ = output("db submit {fees} 'list id where client contains a'")
    expect output("db run --trace --batch {each(1, 5)}")
      == List.filled_by(5, page => "page {page} for 1, 2\n").join("")
    expect output("db answer 1") == "status,count,sum(fee)\nfiled,2,945.50\nopen,3,321.00\n"
    expect output("db answer 2") == "id\n1\n2\n5\n8\n"
  })
}

test "queries from before and after an update share every page but the one that changed"
    with scenarios {
  with_machine(() => {
    _ = output("db create id:int fee:int --page-rows 1")
    _ = output("db load -", "id,fee\n" + List.filled_by(10, id => "{id},{id % 2}\n").join(""))
    _ = output("db submit 'total sum(fee)'")

    // Row 5 has that fee already.
    expect output("db update 'fee = 1 where id = 4 or id = 5'") == "updated 2 rows\n"
    _ = output("db submit 'total sum(fee)'")
    expect output("db run --trace").ends_with("page 9 for 1, 2\npage 4 for 1\npage 4 for 2\n")
    expect output("db answer 1") == "sum(fee)\n5\n" and output("db answer 2") == "sum(fee)\n6\n"
    expect reported("page reads") == 11 and reported("reads if each query scanned alone") == 20
  })
}

test "an index finds a row by its new value, and rules out its old one" with scenarios {
  with_table(() => {
    _ = output("db submit 'list client where id = 3'")
    for id in 3..=9 { _ = output("db update 'id = {id * 10} where client = Chen'") }
    _ = output("db submit 'list client where id = 3' 'list client where id = 90'")
    expect output("db run --trace") == "page 1 for 1\npage 1 for 3\n"
    expect [1, 2, 3].map(id => output("db answer {id}"))
      == ["client\nChen\n", "client\n", "client\nChen\n"]
  })
}

test "a change happens whole or not at all, and survives a power cut" with scenarios {
  command = each(Concurrent.update, Concurrent.delete).arguments
  with_table(() => {
    if each(false, true) { _ = output("db update 'fee = 1 where id = 4'") }
    check_all_or_nothing(command, reads: table_state)
  })
}

test "changes and loads that run together take effect one after another" with scenarios {
  set_time_limit(120s)
  first = each(Concurrent.update, Concurrent.delete, Concurrent.load)
  second = each(Concurrent.update, Concurrent.delete, Concurrent.load)
  with_table(() => check_concurrent(first.arguments, second.arguments, reads: table_state))
}

test "a query that's asked during a change sees all of it or none" with scenarios {
  (ask, update) = ("db ask 'list * where id = 3 or id = 9'", Concurrent.update.arguments)
  with_table(() => {
    _ = output("db load queue.csv")
    if each(false, true) {
      check_concurrent(ask, update, reads: table_state)
    } else {
      check_concurrent(update, ask, reads: table_state)
    }
  })
}

test "of those who claim a return at once, just one gets it" with scenarios {
  with_table(() => {
    replies = simulate(only: [], () => tasks.map_index(3, at => {
      output("db update 'status = taken{at} where id = 3 and status = open'")
    }))

    expect replies.sorted() == ["updated 0 rows\n", "updated 0 rows\n", "updated 1 row\n"]
    winner = replies.find("updated 1 row\n") else panic("it's one of them")
    expect output("db ask 'list status where id = 3'") == "status\ntaken{winner}\n"
  })
}

test "a change doesn't wait for the scan to end, or alter its answer" with scenarios {
  with_table(() => {
    for _ in 0..4 { _ = output("db load queue.csv") }
    _ = output("db submit 'total count'")
    set_disk_fault(:slow(50ms))
    scanner = start_command("db run --batch 1")
    expect becomes_true(5s, () => read_file_bytes("db/findings/0") is not none)

    expect output("db delete 'where id > 0'") == "deleted 35 rows\n"
    expect output("db status").contains("waiting")
    expect scanner.wait_for_exit(1m) == 0 and output("db answer 1") == "count\n35\n"
  })
}

test "whatever stops a scan of two revisions, each query has its own versions once" with scenarios {
  with_table(() => {
    for command in ["submit 'list id'", "delete 'where id = 2 or id = 7'", "submit 'list id'"] {
      _ = output("db {command}")
    }

    stopped = simulate(() => run_command("db run --batch 3 --trace"))

    // If the fault kept query 2's patch from being read, query 1 rightly had a batch to itself.
    had_none = output("db status").lines()[1..].map(line => line.contains(" 0/4 "))
    reads = if had_none == [false, true] or stopped.stdout.starts_with("page 0 for 1\n") {
      8
    } else {
      6
    }

    _ = output("db run")
    expect output("db answer 1") == "id\n1\n2\n3\n4\n5\n6\n7\n"
    expect output("db answer 2") == "id\n1\n3\n4\n5\n6\n"
    expect reported("page reads") == reads and reported("reads if each query scanned alone") == 8
  })
}

test "a change that needs a damaged or missing file changes nothing" with scenarios {
  (file, is_missing) = (each("pages/0", "indexes/0", "pages/-1"), each(false, true))
  with_table(() => {
    _ = output("db update 'fee = 1 where id = 1'")
    before = table_state.map(command => output(command))
    contents = read_file_bytes("db/{file}") else panic("the file exists")
    if is_missing {
      remove_file("db/{file}")
    } else {
      write_file("db/{file}", contents[..contents.size - 1])
    }

    expect run_command("db delete 'where fee > 0'")
      == if is_missing {
        CommandResult { exit_code: 3, stderr: "sharescan: db/{file}: no such file or folder\n" }
      } else {
        damaged(file)
      }

    write_file("db/{file}", contents)
    expect table_state.map(command => output(command)) == before
  })
}
