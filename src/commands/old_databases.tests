// Databases that earlier versions of this program wrote.
import server/scenarios { read_file_bytes, write_file }
import ../main {
  create, fees_answer, open_returns_answer, output, reported, with_machine, work_queue,
}

// A database as the first version of this program left it, in the middle of a scan of work_queue.
const legacy_layout = embed "../../old_databases/legacy_layout/"

// The last version without changes left this one. It has work_queue twice, and 3 of the 8 pages of
// a `list *`.
const before_changes = embed "../../old_databases/before_changes/"

// The last version without limits left this one. It has work_queue but for row 2, and 2 of the 4
// pages of a `list id`.
const before_limits = embed "../../old_databases/before_limits/"

// The last version that took a column's name for a text left this one, which has namesakes. Query 1
// is done, and has `client = preparer`. Query 2 is halfway, and has `client != preparer`.
const unquoted_names = embed "../../old_databases/unquoted_names/"

// A name such as pages.0 stands for pages/0.
fn with_old_database(stored: [(Str, [u8])], scene: fn()) {
  with_machine(() => {
    _ = output(create)
    for (name, contents) in stored { write_file("db/{name.replace(".", "/")}", contents) }
    scene()
  })
}

test "a database in the legacy layout goes on from where it was" with scenarios {
  with_old_database(legacy_layout, () => {
    expect output("db status") == """
      id  state     route  pages  query
      1   done      scan   4/4    total count, sum(fee) by status
      2   waiting   scan   2/4    list id, client where status = open
      3   waiting   scan   2/4    total count, sum(fee), min(client), max(due) by status
      4   waiting   scan   2/4    total sum(fee), max(client)
      5   canceled  scan   -      list *
      6   waiting   index  0/1    list client where id = 1

      """
    expect output("db run --trace")
      == "page 2 for 2, 3, 4\npage 0 for 6 (query 6 was overdue)\npage 3 for 2, 3, 4\n"
    expect reported("page reads") == 9

    _ = output("db load queue.csv")
    expect output("db describe").ends_with("14 rows in 8 pages\n")
    expect output("db ask 'list * where id = 2'")
      == "id,client,status,fee,due\n" + "2,\"Baker, Inc.\",filed,900.50,2027-03-15\n".repeat(2)
    expect output("db status").contains("7   done      index  2/2")
    expect output("db ask 'list *'") == work_queue + (work_queue.cut('\n').1 else "")

    _ = output("db forget 5 7 8")
    expect output("db answer 1") == fees_answer
    expect output("db answer 2") == open_returns_answer
    expect output("db answer 3") == """
      status,count,sum(fee),min(client),max(due)
      filed,2,945.50,"Baker, Inc.",2027-03-15
      open,3,400.25,Adams,2027-10-15
      review,2,460.00,Diaz,2027-04-15

      """
    expect output("db answer 4") == "sum(fee),max(client)\n1805.75,O'Neil\n"
    expect output("db answer 6") == "client\nAdams\n"

    _ = output("db forget 1 2 3 4 6")
    expect read_file_bytes("db/findings/0") is none and read_file_bytes("db/findings/4") is none
  })
}

test "a table in the legacy layout can be changed under its unfinished scan" with scenarios {
  with_old_database(legacy_layout, () => {
    expect output("db update 'id = 9, status = review where id = 6'") == "updated 1 row\n"
    expect output("db delete 'where id = 1'") == "deleted 1 row\n"
    expect output("db ask 'list client where id = 9'") == "client\nFox\n"
    expect output("db status").contains("7   done      index  1/1")
    expect output("db ask 'list id'") == "id\n2\n3\n4\n5\n9\n7\n"

    _ = output("db run")
    expect output("db answer 2") == open_returns_answer
      and output("db answer 6") == "client\nAdams\n"
  })
}

test "a table from before there were changes can be changed under its unfinished scan"
    with scenarios {
  with_old_database(before_changes, () => {
    expect output("db update 'id = 9 where id = 7'") == "updated 2 rows\n"
    _ = output("db submit 'list client where id = 9' 'list client where id = 7'")
    expect output("db run --trace --reads 5").ends_with("page 6 for 1\npage 7 for 1\n")
    expect output("db run --trace") == "page 3 for 2\npage 7 for 2\n"
    expect output("db answer 1") == work_queue + (work_queue.cut('\n').1 else "")
    expect output("db answer 2") == "client\nO'Neil\nO'Neil\n"
      and output("db answer 3") == "client\n"
  })
}

test "a list with a limit joins a scan from before there were limits" with scenarios {
  with_old_database(before_limits, () => {
    _ = output("db submit 'list id limit 2'")
    expect output("db run --trace --batch 1")
      == "page 2 for 1, 2\npage 3 for 1\npage 0 for 2\npage 1 for 2\n"
    expect output("db answer 1") == "id\n1\n3\n4\n5\n6\n7\n"
      and output("db answer 2") == "id\n1\n3\n"
  })
}

test "a query that was once accepted keeps its meaning" with scenarios {
  with_old_database(unquoted_names, () => {
    expect output("db answer 1") == "id\n3\n"
    expect output("db ask 'total count'") == "count\n4\n"
    expect output("db answer 2") == "id\n1\n2\n4\n"
  })
}
