// Many commands that wait for their turns at once.
import io
import sim
import tasks
import server/scenarios { start_command }
import ../main {
  by_hand, fees, fees_answer, open_returns, open_returns_answer, output, reported, with_machine,
  with_table,
}

// A scan of this table takes ten batches.
fn with_long_table(scene: fn()) {
  with_machine(() => {
    _ = output("db create id:int --index id --page-rows 1")
    _ = output("db load -", "id\n" + List.filled_by(2560, id => "{id}\n").join(""))
    scene()
  })
}

// Runs a command again and again until `end`, and returns the longest that one took.
fn repeat_until(end: MonotonicTime, command: Str) -> Duration {
  var longest = 0s
  while Clock.monotonic() < end {
    start = Clock.monotonic()
    _ = output(command)
    longest = max(longest, Clock.monotonic() - start)
  }

  longest
}

// Whether all commands together make fewer than this many file operations in the next second.
fn is_quieter_than(count: Int) -> Bool {
  sim.pause_at_file_operation(count, 1s, () => tasks.sleep(1s), _ => true).1 is none
}

test "staff who ask at the same time each get their own answer" with scenarios {
  asked: List<Text> = [fees, open_returns, fees]
  with_table(() => {
    answers = simulate(only: [], () => tasks.map_index(3, at => output("db ask {asked[at]}")))
    expect answers == [fees_answer, open_returns_answer, fees_answer]
  })
}

test "four streams of submits don't hold up an ask" with scenarios {
  with_long_table(() => {
    end = Clock.monotonic() + 4s
    _ = tasks.all(
      () => tasks.map_index(4, _ => repeat_until(end, "db submit 'list * where id = 7'")),
      () => {
        _ = tasks.sleep(1s)
        expect output("db ask 'total count'") == "count\n2560\n"
        expect Clock.monotonic() < end
      },
    )
  })
}

test "however many others submit or ask, the scan keeps moving and they all get in" with scenarios {
  scanner_command = "db run --batch 2 " + each("", "--trace")
  (streams, command): (Int, Str) = each(
    (1, "db submit 'total sum(id)'"),
    (4, "db submit 'list id where id = 2559' --wait-limit 0"),
    (8, "db ask 'list id where id = 7' --wait-limit 0"),
    (24, "db submit 'list id limit 0'"),
  )
  with_long_table(() => {
    _ = output("db submit 'total count'")
    scanner = start_command(scanner_command)
    _ = tasks.sleep(500ms)
    reads_alone = reported("page reads")

    end = Clock.monotonic() + 4s
    (waits, _) = tasks.all(
      () => tasks.map_index(streams, _ => repeat_until(end, command)),
      () => {
        _ = tasks.sleep(4s)
        expect reported("page reads") - reads_alone >= reads_alone
      },
    )

    expect waits.all(wait => wait < 3s)
    expect scanner.exit_code() is none
    if streams == 1 { expect reported("by sharing") > 0 }
    scanner.signal(:kill)
  })
}

test "however many askers wait, and for whatever, they leave the machine to the one who works"
    with scenarios {
  set_time_limit(120s)
  (count, held) = (each(3, 200), each("scan", "progress"))
  with_table(() => {
    _ = tasks.all(
      () => by_hand(() => {
        _lock = io.lock("db/locks/{held}/")
        _ = tasks.sleep(5s)
      }),
      () => {
        askers =
          List.filled_by(count, at => start_command("db ask 'total count where not id <= {at}'"))
        _ = tasks.sleep(3500ms)
        expect is_quieter_than(30_000)
        for at, asker in askers {
          expect asker.wait_for_exit(5s) == 0 and asker.stdout() == "count\n{max(0, 7 - at)}\n"
        }
      },
    )
  })
}

test "a command that has waited for 10 s says so, once" with scenarios {
  with_table(() => {
    loader = start_command("db load -")
    expect loader.wait_for_exit(1s) is none
    deleter = start_command("db delete 'where id = 1'")
    expect deleter.wait_for_exit(9s) is none and deleter.stderr() == ""
    expect deleter.wait_for_exit(3s) is none
    loader.close_input()
    expect deleter.wait_for_exit(1s) == 0
    expect deleter.stderr() == "waiting for the lock on db/locks/rows/, which another command has\n"
  })
}
