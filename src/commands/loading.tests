// Adding rows from CSV.
import server/scenarios { check_all_or_nothing, check_concurrent, power_loss, run_command }
import ../main { create, output, refused, with_machine, with_table, work_queue }

test "each load adds pages, whatever the order of its columns" with scenarios {
  with_table(() => {
    expect output("db describe").ends_with("7 rows in 4 pages\n")
    expect output("db load -", "") == "loaded 0 rows\n"
    more = "due,fee,status,client,id\r\n2027-04-15,5,open,\"Two\nLines\",8"
    expect output("db load -", more) == "loaded 1 row\n"
    expect output("db describe").ends_with("8 rows in 5 pages\n")
  })
}

test "a page may be allowed any number of rows" with scenarios {
  with_machine(() => {
    _ = output("{create.trim_suffix("2")}{Int.max_value()}")
    expect output("db load queue.csv") == "loaded 7 rows\n"
    expect output("db describe").ends_with("7 rows in 1 page\n")
    expect output("db ask 'list *'") == work_queue
  })
}

test "a file with a mistake adds no rows" with scenarios {
  (input, message) = each(
    (work_queue + "8,Gray,open,1.005,2027-04-15", "line 9: fee has to be an amount such as 12.50"),
    (work_queue + "8,Gray,open,1,", "line 9: due has to be a date such as 2027-04-15"),
    (work_queue + "8,Gray", "line 9: a row has a different number of cells than the header"),
    (work_queue + "8,\"Gray", "line 9: a quote isn't closed"),
    (
      "8,Gray,open,1,2027-04-15",
      "the header has to name these columns: id, client, status, fee, due",
    ),
    ("id,name\n8,Gray", "the header has to name these columns: id, client, status, fee, due"),
  )
  with_table(() => {
    expect run_command("db load -", input) == refused(message)
    expect output("db describe").ends_with("7 rows in 4 pages\n")
  })
}

test "a load happens whole or not at all" with scenarios {
  with_table(() => check_all_or_nothing("db load queue.csv", reads: ["db describe"]))
}

test "a load survives a power cut, whether or not the table has an index" with scenarios {
  with_machine(() => {
    _ = output(create.replace("--index id", each("--index id", "")))
    _ = output("db load queue.csv")
    power_loss()
    expect output("db ask 'list *'") == work_queue
  })
}

test "two loads at once both count" with scenarios {
  with_table(() => check_concurrent("db load queue.csv", "db load queue.csv"))
}
