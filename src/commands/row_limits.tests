// Lists that end with `limit N`.
import shlex
import server/scenarios { power_loss, run_command }
import ../main { fees, open_returns_answer, output, refused, reported, with_machine, with_table }

const queue_with_limit_column = """
  id,client,status,limit
  1,"Acme, Inc.",open,100
  2,Birch LLC,filed,900
  3,Cedar Co,filed,200
  4,Dune Ltd,open,300
  5,Elm Trust,open,400
  6,Fir Farm,open,500
  7,limit,review,50
  8,Hill Shop,open,750.50

  """

test "a list with a limit stops once it has its rows" with scenarios {
  with_machine(() => {
    _ = output("db create id:int client:text status:text limit:money --page-rows 2")
    expect output("db load -", queue_with_limit_column) == "loaded 8 rows\n"
    texts: List<Text> = [
      "list id, client where status = open limit 3",
      "list id, limit where limit > 500 or client = limit limit 9",
      "list * limit 0",
    ]

    expect output("db submit {shlex.join(texts)}") == "1\n2\n3\n"
    expect output("db answer 3") == "id,client,status,limit\n"
    expect output("db run --batch 1 --trace")
      == "page 0 for 1, 2\npage 1 for 1, 2\npage 2 for 1, 2\npage 3 for 2\n"
    expect output("db answer 1") == "id,client\n1,\"Acme, Inc.\"\n4,Dune Ltd\n5,Elm Trust\n"
    expect output("db answer 2") == "id,limit\n2,900.00\n7,50.00\n8,750.50\n"
    expect output("db status") == """
      id  state  route  pages  query
      1   done   scan   3/4    list id, client where status = open limit 3
      2   done   scan   4/4    list id, limit where limit > 500 or client = limit limit 9
      3   done   scan   0/4    list * limit 0

      """
    expect run_command("db cancel 1") == refused("query 1 has already ended")
    expect run_command("db delete 'where status = open limit 1'")
      == refused("only a list can have a limit, at character 21 of: where status = open limit 1")
  })
}

test "a list with a limit that's alone reads only its first pages, wherever the last scan ended"
    with scenarios {
  with_table(() => {
    for id in 1..=3 {
      _ = output("db submit 'list id limit 3'")
      expect output("db run --batch 1 --trace") == "page 0 for {id}\npage 1 for {id}\n"
    }
  })
}

test "a list with a limit that joins a scan gives up its later pages, and waits for its first"
    with scenarios {
  with_table(() => {
    _ = output("db load queue.csv")
    _ = output("db submit {fees} {fees}")
    _ = output("db run --reads 3")
    _ = output("db submit 'list client limit 1' --wait-limit 2")
    expect output("db run --reads 1 --trace") == "page 3 for 1, 2, 3\n"
    expect output("db status").contains("3   waiting  scan   1/8")
    expect output("db run --batch 1 --trace") == """
      page 4 for 1, 2
      page 5 for 1, 2
      page 0 for 3 (query 3 was overdue)
      page 6 for 1, 2
      page 7 for 1, 2

      """
    expect output("db status").contains("3   done   scan   2/8")
  })
}

test "a list with a limit has its first matches, wherever other queries have taken the scan"
    with scenarios {
  (limit, reads, batch) = (each(0..=4), each(0..=3), each(1, 256))
  with_table(() => {
    _ = output("db submit {fees}")
    _ = output("db run --reads {reads}")
    _ = output("db submit 'list id, client where status = open limit {limit}'")
    if each(false, true) { _ = output("db cancel 1") }
    _ = output("db run --batch {batch}")
    expect output("db answer 2").lines() == open_returns_answer.lines().first_items(1 + limit)
  })
}

test "whatever stops a scan, a list's rows count once toward its limit" with scenarios {
  with_table(() => {
    _ = output("db submit 'list id limit 5' 'list id limit 3'")
    _ = simulate(() => run_command("db run --batch 1"))
    _ = output("db run --batch 1")
    power_loss()

    expect output("db answer 1") == "id\n1\n2\n3\n4\n5\n"
    expect output("db answer 2") == "id\n1\n2\n3\n"
    expect reported("page reads") == 3 and reported("by limits") == 3
  })
}
