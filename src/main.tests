// These tests run the real main on a simulated machine.
import server/scenarios {
  CommandResult, check_all_or_nothing, check_concurrent, read_file_bytes, run_command, write_file,
}

const create = "db create id:int client:text status:text fee:money due:date --page-rows 2"

fn with_machine(scene: fn()) { scenarios.run(main, autostart: false, scene) }

// Runs a command that has to succeed, and returns what it printed.
fn output(arguments: Str, input: [u8] = []) -> Text {
  outcome = run_command(arguments, input)
  expect outcome.stderr == "" and outcome.exit_code == 0
  outcome.stdout
}

fn refused(message: Str) -> CommandResult {
  CommandResult { exit_code: 1, stderr: "sharescan: {message}\n" }
}

fn damaged(file: Str) -> CommandResult {
  CommandResult { exit_code: 3, stderr: "sharescan: the database's file {file} is damaged\n" }
}

fn flip_bit(path: Str, at: Size) {
  var contents = read_file_bytes(path) else panic("the file exists")
  contents[at % contents.size] ^= 1
  write_file(path, contents)
}

test "a table is made once, and keeps its columns" with scenarios {
  with_machine(() => {
    expect run_command("db describe") == refused("there's no database there")
    expect output("db create id:int due:date") == ""
    expect run_command("db create fee:money") == refused("there's already a database there")
    expect output("db describe") == "id   int\ndue  date\n"
    expect run_command("other create id:int --page-rows 0").exit_code == 2
  })
}

test "a table is made whole or not at all" with scenarios {
  with_machine(() => check_all_or_nothing(create, reads: ["db describe"]))
}

test "only one of two people can make a table" with scenarios {
  with_machine(() => check_concurrent(create, "db create name:text", reads: ["db describe"]))
}

test "damage to the catalog is noticed" (at: u16) with scenarios {
  with_machine(() => {
    _ = output(create)
    flip_bit("db/catalog", at)
    expect run_command("db describe") == damaged("catalog")
  })
}
