// Making a table.
import server/scenarios {
  check_all_or_nothing, check_concurrent, read_file_bytes, remove_file, run_command, write_file,
}
import ../files
import ../main { create, fees, output, refused, with_machine, with_table }

test "a table is made once, and keeps its columns" with scenarios {
  with_machine(() => {
    expect run_command("db describe") == refused("there's no database there")
    expect run_command("db create id:int --index due")
      == refused("there's no column named due to index")
    expect output("db create id:int due:date --index due --index due") == ""
    expect run_command("db create fee:money") == refused("there's already a database there")
    expect output("db describe") == "id   int\ndue  date  indexed\n0 rows in 0 pages\n"
    expect run_command("other create id:int --page-rows 0").exit_code == 2
  })
}

test "a table is made whole or not at all" with scenarios {
  with_machine(() => check_all_or_nothing(create, reads: ["db describe"]))
}

test "only one of two people can make a table" with scenarios {
  with_machine(() => check_concurrent(create, "db create name:text", reads: ["db describe"]))
}

test "a new table doesn't replace the queries of one whose catalog was lost" with scenarios {
  with_table(() => {
    _ = output("db submit 'list id'")
    remove_file("db/catalog")
    expect run_command(create) == refused("that folder still has the queries of another database")
  })
}

test "a table isn't made where it would take someone's file for its own" with scenarios {
  with_machine(() => {
    write_file("db/findings/2026", "last year's audit")
    expect run_command(create) == refused("that folder already has a file findings/2026")
  })
}

test "no command harms a file that was in a block folder before the table was" with scenarios {
  path = "db/{each(files.Area.all).name}/{each("0", "4", "2026", "notes")}"
  with_machine(() => {
    write_file(path, "mine")
    for command in [
      create,
      "db load queue.csv",
      "db load queue.csv",
      "db ask {fees}",
      "db forget 1",
    ] {
      expect run_command(command).exit_code == if path.ends_with("notes") { 0 } else { 1 }
      expect read_file_bytes(path) == "mine".bytes
    }
  })
}
