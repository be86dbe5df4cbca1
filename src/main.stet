// sharescan DATABASE COMMAND
import cli
import io
import system
import ./catalog { Catalog, PageRows }
import ./changing
import ./csv_chunks { Input }
import ./files { Damaged, Database, Replaced }
import ./loading
import ./locks
import ./parser
import ./progress { Progress }
import ./queries
import ./refusal { Refusal }
import ./report
import ./scanning { Goal }
import ./schema { Schema }

// Stores a table in the folder DATABASE, and answers many queries with one shared scan.
data Arguments { database: cli.File, command: Command }

type Command =
  // make a table, with columns such as id:int fee:money due:date client:text
  | create(columns: Words, Create)
  // add the rows of a CSV file that has a header, or of - for standard input
  | load(file: cli.FileOrDash)
  // change some rows' cells, as in 'status = filed, fee = 120 where id = 42'
  | update(change: Text)
  | delete(condition: Text)  // remove some rows, as in 'where status = rejected'
  | describe  // print the table's columns and size
  | ask(query: Text, Submit)  // submit a query, help to scan until it ends, and print its answer
  | submit(queries: Words, Submit)  // queue queries, and print their ids
  | run(Run)  // scan until no query is waiting
  | answer(id: Int)  // print a finished query's answer, as CSV
  | cancel(id: Int)  // stop a query
  | forget(ids: Ids)  // delete the records and answers of queries that have ended
  | status  // print how far each query has got
  | report  // print the reads that were made and saved

type Words = List<Text> where it.size > 0
type Ids = List<Int> where it.size > 0

data Create {
  index: List<Text>,          // keep an index of this column
  page_rows: PageRows = 512,  // how many rows a page holds
}

data Submit {
  wait_limit: Size = 64,  // how many reads in a row may go to other queries
}

data Run {
  reads: Size?,                               // stop after this many page reads
  batch: BatchSize = scanning.default_batch,  // how many reads to make between saves
  trace: Bool,                                // print each read once it's saved
}

type BatchSize = Int where it >= 1, "has to be at least 1"

Arguments is cli.Cli { database as "DATABASE", command as "COMMAND" }
Create is cli.Cli { index as "--index COLUMN" }
Submit is cli.Cli
Run is cli.Cli

fn scan(database: Database, options: Run) {
  var reads_left = options.reads.map(reads => Int(reads)) else Int.max_value()
  var lock: io.Lock? = none
  goal: Goal = if options.trace { :trace } else { :all_answers }
  while reads_left > 0 {
    while lock is none { lock = locks.for_scan(database, 1m) }
    outcome = scanning.take_turn(database, options.batch, reads_left, goal)
    if options.trace {
      lock = none  // Printing may wait for a reader, and someone else can scan meanwhile.
      io.write_stdout(outcome.steps.map(report.trace_line).join(""))
    }

    if outcome.waiting.is_empty() { break }
    reads_left -= outcome.read_count
  }
}

fn run(path: Path, command: Command) {
  if command is :create(columns, options) {
    empty = Catalog(Schema.parse(columns), options.index, options.page_rows)
    return catalog.create(Database.make(path), empty)
  }

  database = catalog.open_database(path)
  match command {
    :create(_, _) => {}
    :load(file) => {
      added = loading.load(database, Input.open(file.path()))
      io.write_stdout("loaded {added.with_noun("row", "rows")}\n")
    }
    :update(text) => {
      count = changing.apply(database, parser.parse_update(text, Catalog.read(database).schema))
      io.write_stdout("updated {count.with_noun("row", "rows")}\n")
    }
    :delete(text) => {
      count = changing.apply(database, parser.parse_delete(text, Catalog.read(database).schema))
      io.write_stdout("deleted {count.with_noun("row", "rows")}\n")
    }
    :describe => io.write_stdout(report.describe(Catalog.read(database)))
    :ask(text, options) => queries.ask(database, text, options.wait_limit)
    :submit(texts, options) => {
      ids = queries.submit(database, texts, options.wait_limit)
      io.write_stdout(ids.map(id => "{id}\n").join(""))
    }
    :run(options) => scan(database, options)
    :answer(id) => queries.print_answer(database, id)
    :cancel(id) => queries.cancel(database, id)
    :forget(ids) => queries.forget(database, ids)
    :report => io.write_stdout(report.savings(Progress.read(database).work))
    :status => io.write_stdout(report.status(Progress.read(database)))
  }
}

fn complain(exit_code: u8, message: Str) -> u8 {
  io.report(exit_code, "sharescan: {system.unquoted_line(message)}")
}

fn main() -> u8 {
  arguments = cli.read<Arguments>("sharescan") catch e { return cli.report(e) }
  run(arguments.database.path(), arguments.command) catch failure {
    return match failure {
      Refusal(refusal) => complain(1, refusal.message)
      Damaged(damage) => complain(3, "the database's file {damage.file} is damaged")
      Replaced(_) => complain(3, "the database was removed or replaced during the command")
      io.Error(error) => complain(3, error.unquoted())
    }
  }

  0
}
