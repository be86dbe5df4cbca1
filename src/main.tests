// The data and helpers with which the tests in commands/ run the real main on a simulated machine.
import io
import random
import shlex
import sim
import server/scenarios {
  CommandResult, main_host, power_loss, read_file_bytes, run_command, start_command, write_file,
}
import ./model { Edit, Field, Pick, Question, Row, Shape, Stored, Test }

pub const create =
  "db create id:int client:text status:text fee:money due:date --index id --page-rows 2"

// This fills four pages, the last of them halfway.
pub const work_queue = """
  id,client,status,fee,due
  1,Adams,open,120.00,2027-04-15
  2,"Baker, Inc.",filed,900.50,2027-03-15
  3,Chen,open,80.25,2027-04-15
  4,Diaz,review,310.00,2027-04-15
  5,Evans,filed,45.00,2027-01-31
  6,Fox,open,200.00,2027-10-15
  7,O'Neil,review,150.00,2027-04-15

  """

pub const rejected_queue = """
  id,client,status,fee,due
  1,"Acme, Inc.",open,120.00,2027-03-15
  2,Birch LLC,review,80.50,2027-04-15
  3,Cedar Co,rejected,300.00,2027-04-15
  4,Dune Ltd,rejected,45.25,2027-03-15
  5,Elm Trust,open,99.00,2027-04-15
  6,Fir Farm,filed,210.00,2027-03-15
  7,Gate Shop,review,60.00,2027-04-15

  """

pub const namesakes = """
  id,client,preparer,status,due
  1,ana,ana,open,2027-03-15
  2,Birch LLC,ben,due,2027-04-15
  3,preparer,cho,open,2027-04-15
  4,Preparer,ana,filed,2027-03-15

  """

pub const open_returns = "'list id, client where status = open'"

pub const open_returns_answer = "id,client\n1,Adams\n3,Chen\n6,Fox\n"

pub const fees = "'total count, sum(fee) by status'"

pub const fees_answer = "status,count,sum(fee)\nfiled,2,945.50\nopen,3,400.25\nreview,2,460.00\n"

pub fn with_machine(scene: fn()) {
  scenarios.run(main, autostart: false, files: [("queue.csv", work_queue)], scene)
}

pub fn with_table(scene: fn()) {
  with_machine(() => {
    _ = output(create)
    expect output("db load queue.csv") == "loaded 7 rows\n"
    scene()
  })
}

// Query 1 is done, and queries 2 and 3 are halfway. Query 1 has a file of findings to itself.
pub fn with_scan_under_way(scene: fn()) {
  with_table(() => {
    for command in ["submit {fees}", "run", "submit {open_returns} {fees}", "run --reads 2"] {
      _ = output("db {command}")
    }

    scene()
  })
}

pub table Concurrent | arguments: Str {
  load               | "db load queue.csv"
  submit             | "db submit 'total count'"
  update             | "db update 'id = 9, status = review where status = open'"
  delete             | "db delete 'where status = review'"
  run                | "db run"
  answer             | "db answer 1"
  cancel             | "db cancel 2"
  forget             | "db forget 1"
  status             | "db status"
}

// Runs a command that has to succeed, and returns what it printed.
pub fn output(arguments: Str, input: [u8] = []) -> Text {
  outcome = run_command(arguments, input)
  expect outcome.stderr == "" and outcome.exit_code == 0
  outcome.stdout
}

// Returns the number on the report's line that has this label.
pub fn reported(label: Str) -> Int {
  line = output("db report").lines().first_where(line => line.trim().starts_with(label))
  line?.words().last()?.to_int() else panic("the report has that line")
}

pub fn refused(message: Str) -> CommandResult {
  CommandResult { exit_code: 1, stderr: "sharescan: {message}\n" }
}

pub fn damaged(file: Str) -> CommandResult {
  CommandResult { exit_code: 3, stderr: "sharescan: the database's file {file} is damaged\n" }
}

// Does something to the machine's files, as a person at a shell would.
pub fn by_hand<R: Owned>(work: fn() -> R fails io.Error) -> R {
  main_host().run_function(() => work() catch _ { panic("the disk works") })
}

fn move(from: Path, to: Path) { by_hand(() => io.rename(from, to)) }

test "a load finishes on its own database, though another is moved into its place" with scenarios {
  with_machine(() => {
    for name in ["db", "new"] { _ = output("{name} create id:int") }
    _ = output("db load -", "id\n1\n2\n3\n")
    _ = output("db delete 'where id = 3'")
    _ = output("new load -", output("db ask 'list *'"))

    loader = start_command("db load -")
    loader.type_text("id\n4\n")
    expect loader.wait_for_exit(1s) is none
    move("db", "old")
    move("new", "db")
    loader.close_input()

    expect loader.wait_for_exit(1m) == 0 and loader.stdout() == "loaded 1 row\n"
    expect output("db ask 'list *'") == "id\n1\n2\n"
    expect output("old ask 'list *'") == "id\n1\n2\n4\n"
  })
}

// All that's below a folder, by name. A folder has none for its bytes.
type Tree = List<(Text, List<u8>?)>

fn tree_at(path: Path) -> Tree {
  by_hand(() => {
    folder = io.Folder.open_to_read(path)
    folder.walk("", _ => true).map(entry => {
      (copy entry.name, if entry.stat.kind is :file { some(folder.read(entry.name)) } else { none })
    })
  })
}

// Empties a folder, or makes it, and puts the tree there.
fn fill(path: Path, tree: Tree) {
  by_hand(() => {
    folder = io.Folder.open_or_create(path)
    for name in folder.list_names() { folder.remove_tree(name) }
    for (name, contents) in tree {
      if contents is some(stored) { folder.save(name, stored) } else { folder.make_folders(name) }
    }
  })
}

type Replacement = moved | removed | emptied

// A command has begun on a database once it has made this many file operations.
const opening_operations = 3

test "whenever a database is replaced, a command finishes on its own or exits with 3"
    with scenarios {
  command = each(Concurrent.all.map(other => other.arguments) + ["db ask 'list * where id = 3'"])
  way = each(Replacement.all)
  with_scan_under_way(() => {
    // This one has queries with the same ids, and files with the same names.
    _ = output(create.replace("db", "new"))
    for _ in 0..2 { _ = output("new load -", rejected_queue) }
    _ = output("new delete 'where id = 1'")
    for _ in 0..4 { _ = output("new ask 'total max(id)'") }

    (before, other) = (tree_at("db"), tree_at("new"))
    undisturbed = run_command(command)
    after = tree_at("db")
    for operation in opening_operations + 1..Int.max_value() {
      fill("db", before)
      (outcome, replaced) = sim.pause_at_file_operation(
        operation,
        1m,
        () => run_command(command),
        _ => {
          if way is :moved { move("db", "old") }
          if way is :removed { by_hand(() => io.remove_tree("db")) }
          fill("db", other)
        },
      )

      if replaced is none { break }
      expect tree_at("db") == other
      if way is :moved {
        expect outcome == undisturbed and tree_at("old") == after
        by_hand(() => io.remove_tree("old"))
      } else {
        expect outcome == undisturbed or outcome.exit_code == 3 and outcome.stdout == ""
      }
    }
  })
}

// A name such as pages.0 stands for pages/0.
fn with_old_database(stored: [(Str, [u8])], scene: fn()) {
  with_machine(() => {
    _ = output(create)
    for (name, contents) in stored { write_file("db/{name.replace(".", "/")}", contents) }
    scene()
  })
}

// A database as the first version of this program left it, in the middle of a scan of work_queue.
const legacy_layout = embed "../old_databases/legacy_layout/"

test "a database in the legacy layout goes on from where it was" with scenarios {
  with_old_database(legacy_layout, () => {
    expect output("db status") == """
      id  state     route  pages  query
      1   done      scan   4/4    total count, sum(fee) by status
      2   waiting   scan   2/4    list id, client where status = open
      3   waiting   scan   2/4    total count, sum(fee), min(client), max(due) by status
      4   waiting   scan   2/4    total sum(fee), max(client)
      5   canceled  scan   -      list *
      6   waiting   index  0/1    list client where id = 1

      """
    expect output("db run --trace")
      == "page 2 for 2, 3, 4\npage 0 for 6 (query 6 was overdue)\npage 3 for 2, 3, 4\n"
    expect reported("page reads") == 9

    _ = output("db load queue.csv")
    expect output("db describe").ends_with("14 rows in 8 pages\n")
    expect output("db ask 'list * where id = 2'")
      == "id,client,status,fee,due\n" + "2,\"Baker, Inc.\",filed,900.50,2027-03-15\n".repeat(2)
    expect output("db status").contains("7   done      index  2/2")
    expect output("db ask 'list *'") == work_queue + (work_queue.cut('\n').1 else "")

    _ = output("db forget 5 7 8")
    expect output("db answer 1") == fees_answer
    expect output("db answer 2") == open_returns_answer
    expect output("db answer 3") == """
      status,count,sum(fee),min(client),max(due)
      filed,2,945.50,"Baker, Inc.",2027-03-15
      open,3,400.25,Adams,2027-10-15
      review,2,460.00,Diaz,2027-04-15

      """
    expect output("db answer 4") == "sum(fee),max(client)\n1805.75,O'Neil\n"
    expect output("db answer 6") == "client\nAdams\n"

    _ = output("db forget 1 2 3 4 6")
    expect read_file_bytes("db/findings/0") is none and read_file_bytes("db/findings/4") is none
  })
}

test "a table in the legacy layout can be changed under its unfinished scan" with scenarios {
  with_old_database(legacy_layout, () => {
    expect output("db update 'id = 9, status = review where id = 6'") == "updated 1 row\n"
    expect output("db delete 'where id = 1'") == "deleted 1 row\n"
    expect output("db ask 'list client where id = 9'") == "client\nFox\n"
    expect output("db status").contains("7   done      index  1/1")
    expect output("db ask 'list id'") == "id\n2\n3\n4\n5\n9\n7\n"

    _ = output("db run")
    expect output("db answer 2") == open_returns_answer
      and output("db answer 6") == "client\nAdams\n"
  })
}

// The last version without changes left this one. It has work_queue twice, and 3 of the 8 pages of
// a `list *`.
const before_changes = embed "../old_databases/before_changes/"

test "a table from before there were changes can be changed under its unfinished scan"
    with scenarios {
  with_old_database(before_changes, () => {
    expect output("db update 'id = 9 where id = 7'") == "updated 2 rows\n"
    _ = output("db submit 'list client where id = 9' 'list client where id = 7'")
    expect output("db run --trace --reads 5").ends_with("page 6 for 1\npage 7 for 1\n")
    expect output("db run --trace") == "page 3 for 2\npage 7 for 2\n"
    expect output("db answer 1") == work_queue + (work_queue.cut('\n').1 else "")
    expect output("db answer 2") == "client\nO'Neil\nO'Neil\n"
      and output("db answer 3") == "client\n"
  })
}

// The last version without limits left this one. It has work_queue but for row 2, and 2 of the 4
// pages of a `list id`.
const before_limits = embed "../old_databases/before_limits/"

test "a list with a limit joins a scan from before there were limits" with scenarios {
  with_old_database(before_limits, () => {
    _ = output("db submit 'list id limit 2'")
    expect output("db run --trace --batch 1")
      == "page 2 for 1, 2\npage 3 for 1\npage 0 for 2\npage 1 for 2\n"
    expect output("db answer 1") == "id\n1\n3\n4\n5\n6\n7\n"
      and output("db answer 2") == "id\n1\n3\n"
  })
}

// The last version that took a column's name for a text left this one, which has namesakes. Query 1
// is done, and has `client = preparer`. Query 2 is halfway, and has `client != preparer`.
const unquoted_names = embed "../old_databases/unquoted_names/"

test "a query that was once accepted keeps its meaning" with scenarios {
  with_old_database(unquoted_names, () => {
    expect output("db answer 1") == "id\n3\n"
    expect output("db ask 'total count'") == "count\n4\n"
    expect output("db answer 2") == "id\n1\n2\n4\n"
  })
}

const model_indexes = "--index id --index fee --index due --index office"

fn submit_command(questions: [Question], wait_limit: Int) -> Text {
  texts = questions.map(question => question.written())
  "db submit {shlex.join(texts)} --wait-limit {wait_limit}"
}

// Pages of one row are held as short texts, and large ones have their matches packed.
test "every comparison of every kind of column gets the model's answer" with scenarios {
  var rng = random.new(1)
  rows = List.filled_by(80, id => Row {
    fee: rng.below(8),
    due: rng.below(8),
    office: rng.below(1 + id / 10),
    client: rng.below(8),
  })

  shapes = [Shape.listing, Shape.total] + Field.all.map(field => Shape.total_by(field))
  tests = model.simple_tests()
  questions =
    List.filled_by(tests.size, at => Question { shape: shapes[at % shapes.size], test: tests[at] })
  (row_count, page_rows) = each((80, 1), (80, 40), (40, 7))
  with_machine(() => {
    _ = output("db create {model.columns()} {model_indexes} --page-rows {page_rows}")
    _ = output("db load -", model.csv_of(rows[..row_count], 0))
    _ = output(submit_command(questions, 3))
    _ = output("db run")
    for at, question in questions {
      expect output("db answer {at + 1}") == question.answer(model.numbered(rows[..row_count], 0))
    }
  })
}

type Small = Int where 0 <= it <= 3

type Event =
  | load(List<Row>)
  | change(Edit)
  | submit(Question, wait_limit: Small)
  | scan(reads: Small, batch: Small)
  | cancel(Small)
  | power_cut

type Events = List<Event> where it.size <= 12

test "whatever else goes on, a query's answer is the model's" (
  first: Question,
  events: Events,
  page_rows: Small,
) with scenarios {
  check_events(first, events, page_rows)
}

data Round { change: Edit, question: Question, wait_limit: Small, reads: Small }

type Rounds = List<Round> where it.size <= 5

test "a query's answer is the model's when each query has a revision of its own" (
  first: Question,
  rounds: Rounds,
  page_rows: Small,
) with scenarios {
  events = rounds.flat_map(round => {
    steps: List<Event> = [
      :change(round.change),
      :submit(round.question, round.wait_limit),
      :scan(round.reads, 3),
    ]
    steps
  })

  check_events(first, events, page_rows)
}

data Glance { limit: Pick, test: Test, wait_limit: Small, reads: Small, batch: Small }

type Glances = List<Glance> where it.size <= 5

test "a query's answer is the model's when lists with limits keep arriving" (
  first: Question,
  glances: Glances,
  page_rows: Small,
) with scenarios {
  events = glances.flat_map(glance => {
    steps: List<Event> = [
      :scan(glance.reads, glance.batch),
      :submit(Question { shape: :first(glance.limit), test: glance.test }, glance.wait_limit),
      :scan(3, glance.batch),
    ]
    steps
  })

  check_events(first, events, page_rows)
}

fn check_events(first: Question, events: [Event], page_rows: Small) {
  with_machine(() => {
    _ = output("db create {model.columns()} {model_indexes} --page-rows {page_rows + 1}")
    var rows = List<Stored>(), expected = List<Text?>(), trace = ""

    // There are enough pages at the start for an index to be used.
    start: List<Event> = [
      :load(List.filled_by(16, id => Row {
        fee: id % 8,
        due: id / 2,
        office: id / 4,
        client: id * 3 % 8,
      })),
      :submit(first, 3),
    ]

    for event in start + events {
      match event {
        :load(more) => {
          _ = output("db load -", model.csv_of(more, rows.size))
          rows.append(model.numbered(more, rows.size))
        }
        :change(change) =>
          expect output("db {shlex.join(change.written())}") == change.apply(edit rows)
        :submit(question, wait_limit) => {
          expected.push(question.answer(rows))
          expect output(submit_command([question], wait_limit)) == "{expected.size}\n"
        }
        :scan(reads, batch) =>
          trace.add(output("db run --trace --reads {reads} --batch {batch + 1}"))
        :cancel(at) => if at < expected.size and run_command("db answer {at + 1}").exit_code == 1 {
          _ = output("db cancel {at + 1}")
          expected[at] = none
        }
        :power_cut => power_loss()
      }
    }

    trace.add(output("db run --trace"))
    for at, answer in expected {
      expect run_command("db answer {at + 1}") == match answer {
        some(text) => CommandResult { stdout: text }
        none => refused("query {at + 1} was canceled")
      }
    }

    expect_no_page_twice(trace)
  })
}

fn expect_no_page_twice(trace: Str) {
  var served = Set<Text>()
  for line in trace.lines() {
    (page, some(readers)) = line.cut_text(" (").0.cut_text(" for ") else panic("it's a read")
    for id in readers.split_text(", ") { expect served.add("{page} for {id}") }
  }
}
