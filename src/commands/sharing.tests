// Queries that join a scan, and scans that are stopped and resumed.
import server/scenarios {
  becomes_true, check_all_or_nothing, power_loss, read_file_bytes, run_command, set_disk_fault,
  start_command,
}
import ../main {
  fees, fees_answer, open_returns, open_returns_answer, output, refused, reported, with_table,
}

test "a late query joins the scan, and collects the pages that it missed" with scenarios {
  with_table(() => {
    _ = output("db submit {fees}")
    expect output("db run --reads 2 --trace") == "page 0 for 1\npage 1 for 1\n"
    expect run_command("db answer 1") == refused("query 1 hasn't finished")
    expect run_command("db answer 2") == refused("there's no query 2")

    _ = output("db submit {open_returns}")
    expect output("db run --trace")
      == "page 2 for 1, 2\npage 3 for 1, 2\npage 0 for 2\npage 1 for 2\n"
    expect output("db answer 1") == fees_answer
    expect output("db answer 2") == open_returns_answer
    expect output("db run --trace") == ""
  })
}

test "a search of an index shares its pages with the scan" with scenarios {
  with_table(() => {
    _ = output("db submit {fees} 'list client where id = 5' 'list client where id = 99'")
    expect output("db answer 3") == "client\n"
    expect output("db run --reads 2 --trace") == "page 2 for 1, 2\npage 3 for 1\n"
    expect output("db answer 2") == "client\nEvans\n"
  })
}

test "a scan that saves each batch while it reads the next lets a query join it within a few batches"
    with scenarios {
  with_table(() => {
    for _ in 0..4 { _ = output("db load queue.csv") }
    _ = output("db submit 'total count'")
    set_disk_fault(:slow(50ms))
    scanner = start_command("db run --batch 1")
    expect becomes_true(5s, () => read_file_bytes("db/findings/0") is not none)

    expect output("db ask 'total sum(id)'") == "sum(id)\n140\n"
    expect scanner.wait_for_exit(1m) == 0 and output("db answer 1") == "count\n35\n"
    expect 20 < reported("page reads") < 30
  })
}

test "a query joins another process's scan, and takes over when that is killed" with scenarios {
  with_table(() => {
    for _ in 0..4 { _ = output("db load queue.csv") }
    _ = output("db submit 'total count'")
    set_disk_fault(:slow(50ms))
    scanner = start_command("db run --batch 1 --trace")
    expect becomes_true(5s, () => scanner.stdout().contains("page 1 for 1\n"))

    asker = start_command("db ask 'total sum(id)'")
    expect becomes_true(2s, () => scanner.stdout().contains("for 1, 2\n"))
    expect not scanner.stdout().contains("page 9 ")
    scanner.signal(:kill)

    expect asker.wait_for_exit(1m) == 0 and asker.stdout() == "sum(id)\n140\n"
    expect output("db answer 1") == "count\n35\n"
  })
}

test "whatever stops a scan, the next one resumes it and counts each page once" with scenarios {
  with_table(() => {
    _ = output("db submit {fees}")
    _ = output("db run --reads 1")
    _ = output("db submit {open_returns}")
    stopped = simulate(() => run_command("db run --batch 2 --trace"))
    resumed = output("db run --batch 3 --trace")
    power_loss()

    expect output("db answer 1") == fees_answer
    expect output("db answer 2") == open_returns_answer

    expect reported("page reads") == 5

    // No read that was reported is made again, and the schedule goes on as it would have.
    schedule = "page 1 for 1, 2\npage 2 for 1, 2\npage 3 for 1, 2\npage 0 for 2\n"
    expect schedule.starts_with(stopped.stdout)
      and schedule[stopped.stdout.size..].ends_with(resumed)
  })
}

test "a scan that saves each batch while it reads the next also resumes, and counts each page once"
    with scenarios {
  with_table(() => {
    _ = output("db submit {fees} {open_returns}")
    _ = simulate(() => run_command("db run --batch 1"))
    _ = output("db run --batch 1")
    power_loss()

    expect output("db answer 1") == fees_answer
    expect output("db answer 2") == open_returns_answer
    expect reported("page reads") == 4
  })
}

test "a batch is saved whole or not at all" with scenarios {
  with_table(() => {
    _ = output("db submit {fees} {open_returns}")
    check_all_or_nothing("db run", reads: ["db status", "db answer 1", "db answer 2"])
  })
}
