// Compares whole answers with those of the plain model.
import random
import shlex
import server/scenarios { CommandResult, power_loss, run_command }
import ../main { output, refused, with_machine }
import ../model { Edit, Field, Pick, Question, Row, Shape, Stored, Test }

const model_indexes = "--index id --index fee --index due --index office"

type Small = Int where 0 <= it <= 3

type Event =
  | load(List<Row>)
  | change(Edit)
  | submit(Question, wait_limit: Small)
  | scan(reads: Small, batch: Small)
  | cancel(Small)
  | power_cut

type Events = List<Event> where it.size <= 12

data Round { change: Edit, question: Question, wait_limit: Small, reads: Small }
type Rounds = List<Round> where it.size <= 5

data Glance { limit: Pick, test: Test, wait_limit: Small, reads: Small, batch: Small }
type Glances = List<Glance> where it.size <= 5

fn submit_command(questions: [Question], wait_limit: Int) -> Text {
  texts = questions.map(question => question.written())
  "db submit {shlex.join(texts)} --wait-limit {wait_limit}"
}

fn check_events(first: Question, events: [Event], page_rows: Small) {
  with_machine(() => {
    _ = output("db create {model.columns()} {model_indexes} --page-rows {page_rows + 1}")
    var rows = List<Stored>(), expected = List<Text?>(), trace = ""

    // There are enough pages at the start for an index to be used.
    start: List<Event> = [
      :load(List.filled_by(16, id => Row {
        fee: id % 8,
        due: id / 2,
        office: id / 4,
        client: id * 3 % 8,
      })),
      :submit(first, 3),
    ]

    for event in start + events {
      match event {
        :load(more) => {
          _ = output("db load -", model.csv_of(more, rows.size))
          rows.append(model.numbered(more, rows.size))
        }
        :change(change) =>
          expect output("db {shlex.join(change.written())}") == change.apply(edit rows)
        :submit(question, wait_limit) => {
          expected.push(question.answer(rows))
          expect output(submit_command([question], wait_limit)) == "{expected.size}\n"
        }
        :scan(reads, batch) =>
          trace.add(output("db run --trace --reads {reads} --batch {batch + 1}"))
        :cancel(at) => if at < expected.size and run_command("db answer {at + 1}").exit_code == 1 {
          _ = output("db cancel {at + 1}")
          expected[at] = none
        }
        :power_cut => power_loss()
      }
    }

    trace.add(output("db run --trace"))
    for at, answer in expected {
      expect run_command("db answer {at + 1}") == match answer {
        some(text) => CommandResult { stdout: text }
        none => refused("query {at + 1} was canceled")
      }
    }

    expect_no_page_twice(trace)
  })
}

fn expect_no_page_twice(trace: Str) {
  var served = Set<Text>()
  for line in trace.lines() {
    (page, some(readers)) = line.cut_text(" (").0.cut_text(" for ") else panic("it's a read")
    for id in readers.split_text(", ") { expect served.add("{page} for {id}") }
  }
}

// Pages of one row are held as short texts, and large ones have their matches packed.
test "every comparison of every kind of column gets the model's answer" with scenarios {
  var rng = random.new(1)
  rows = List.filled_by(80, id => Row {
    fee: rng.below(8),
    due: rng.below(8),
    office: rng.below(1 + id / 10),
    client: rng.below(8),
  })

  shapes = [Shape.listing, Shape.total] + Field.all.map(field => Shape.total_by(field))
  tests = model.simple_tests()
  questions =
    List.filled_by(tests.size, at => Question { shape: shapes[at % shapes.size], test: tests[at] })
  (row_count, page_rows) = each((80, 1), (80, 40), (40, 7))
  with_machine(() => {
    _ = output("db create {model.columns()} {model_indexes} --page-rows {page_rows}")
    _ = output("db load -", model.csv_of(rows[..row_count], 0))
    _ = output(submit_command(questions, 3))
    _ = output("db run")
    for at, question in questions {
      expect output("db answer {at + 1}") == question.answer(model.numbered(rows[..row_count], 0))
    }
  })
}

test "whatever else goes on, a query's answer is the model's" (
  first: Question,
  events: Events,
  page_rows: Small,
) with scenarios {
  check_events(first, events, page_rows)
}

test "a query's answer is the model's when each query has a revision of its own" (
  first: Question,
  rounds: Rounds,
  page_rows: Small,
) with scenarios {
  events = rounds.flat_map(round => {
    steps: List<Event> = [
      :change(round.change),
      :submit(round.question, round.wait_limit),
      :scan(round.reads, 3),
    ]
    steps
  })

  check_events(first, events, page_rows)
}

test "a query's answer is the model's when lists with limits keep arriving" (
  first: Question,
  glances: Glances,
  page_rows: Small,
) with scenarios {
  events = glances.flat_map(glance => {
    steps: List<Event> = [
      :scan(glance.reads, glance.batch),
      :submit(Question { shape: :first(glance.limit), test: glance.test }, glance.wait_limit),
      :scan(3, glance.batch),
    ]
    steps
  })

  check_events(first, events, page_rows)
}
