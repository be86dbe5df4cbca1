// The data and helpers with which the tests in commands/ run the real main on a simulated machine.
import io
import server/scenarios { CommandResult, main_host, run_command }

pub const create =
  "db create id:int client:text status:text fee:money due:date --index id --page-rows 2"

// This fills four pages, the last of them halfway.
pub const work_queue = """
  id,client,status,fee,due
  1,Adams,open,120.00,2027-04-15
  2,"Baker, Inc.",filed,900.50,2027-03-15
  3,Chen,open,80.25,2027-04-15
  4,Diaz,review,310.00,2027-04-15
  5,Evans,filed,45.00,2027-01-31
  6,Fox,open,200.00,2027-10-15
  7,O'Neil,review,150.00,2027-04-15

  """

pub const rejected_queue = """
  id,client,status,fee,due
  1,"Acme, Inc.",open,120.00,2027-03-15
  2,Birch LLC,review,80.50,2027-04-15
  3,Cedar Co,rejected,300.00,2027-04-15
  4,Dune Ltd,rejected,45.25,2027-03-15
  5,Elm Trust,open,99.00,2027-04-15
  6,Fir Farm,filed,210.00,2027-03-15
  7,Gate Shop,review,60.00,2027-04-15

  """

pub const namesakes = """
  id,client,preparer,status,due
  1,ana,ana,open,2027-03-15
  2,Birch LLC,ben,due,2027-04-15
  3,preparer,cho,open,2027-04-15
  4,Preparer,ana,filed,2027-03-15

  """

pub const open_returns = "'list id, client where status = open'"
pub const open_returns_answer = "id,client\n1,Adams\n3,Chen\n6,Fox\n"

pub const fees = "'total count, sum(fee) by status'"
pub const fees_answer = "status,count,sum(fee)\nfiled,2,945.50\nopen,3,400.25\nreview,2,460.00\n"

pub fn with_machine(scene: fn()) {
  scenarios.run(main, autostart: false, files: [("queue.csv", work_queue)], scene)
}

pub fn with_table(scene: fn()) {
  with_machine(() => {
    _ = output(create)
    expect output("db load queue.csv") == "loaded 7 rows\n"
    scene()
  })
}

// Query 1 is done, and queries 2 and 3 are halfway. Query 1 has a file of findings to itself.
pub fn with_scan_under_way(scene: fn()) {
  with_table(() => {
    for command in ["submit {fees}", "run", "submit {open_returns} {fees}", "run --reads 2"] {
      _ = output("db {command}")
    }

    scene()
  })
}

pub table Concurrent | arguments: Str {
  load               | "db load queue.csv"
  submit             | "db submit 'total count'"
  update             | "db update 'id = 9, status = review where status = open'"
  delete             | "db delete 'where status = review'"
  run                | "db run"
  answer             | "db answer 1"
  cancel             | "db cancel 2"
  forget             | "db forget 1"
  status             | "db status"
}

// Runs a command that has to succeed, and returns what it printed.
pub fn output(arguments: Str, input: [u8] = []) -> Text {
  outcome = run_command(arguments, input)
  expect outcome.stderr == "" and outcome.exit_code == 0
  outcome.stdout
}

// Returns the number on the report's line that has this label.
pub fn reported(label: Str) -> Int {
  line = output("db report").lines().first_where(line => line.trim().starts_with(label))
  line?.words().last()?.to_int() else panic("the report has that line")
}

pub fn refused(message: Str) -> CommandResult {
  CommandResult { exit_code: 1, stderr: "sharescan: {message}\n" }
}

pub fn damaged(file: Str) -> CommandResult {
  CommandResult { exit_code: 3, stderr: "sharescan: the database's file {file} is damaged\n" }
}

// Does something to the machine's files, as a person at a shell would.
pub fn by_hand<R: Owned>(work: fn() -> R fails io.Error) -> R {
  main_host().run_function(() => work() catch _ { panic("the disk works") })
}
