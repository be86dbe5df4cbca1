import crc
import random
import system { FakeDisk }
import ./files { Damaged }
import ./matching { Comparisons }
import ./parser
import ./plain
import ./samples { any_column, pack_pages, pick }
import ./sheet { Sheet }

with Fs, Disk, FileInfo, FileControl = FakeDisk.new()

// Saves each list of parts as a link in a file of its own, and returns the last.
fn save_chain(database: Database, take chain: List<List<Part>>) -> Extent? {
  io.make_folders("db/findings", durable: false)
  var last: Extent? = none
  for file, found in take chain {
    written = parts.link(last, found)
    (all, link) = (written.flatten(), written[written.size - 1])
    io.save("db/findings/{file}", all, durable: false)
    last = Extent {
      area: :findings,
      file,
      offset: all.size - link.size,
      size: link.size,
      checksum: crc.crc32c(0, link),
    }
  }

  last
}

fn Answer.text(self) -> Text {
  List.filled_by(@sections.size, at => @section(at)).flatten().into_text() else panic("it's text")
}

// Answers a query by way of saved parts, going through the pages in this order, some at a time.
fn answer_of(
  text: Str,
  schema: Schema,
  blocks: [List<u8>],
  order: [Size],
  at_once: Int,
  section_size: Int,
) -> Text {
  query = parser.parse(text, schema)
  var shared = Comparisons(), found = List<Part>()
  test = shared.test_of(query.condition)
  for numbers in order.chunks(at_once) {
    var sheet = Sheet(numbers.map(number => Packed.of(blocks[number])))
    accepted = matching.evaluate(edit sheet, shared.list, test.comparisons())
    matches = test.matching(accepted, sheet.row_count())
    if matches.is_empty() { continue }
    found.push(match query.selection {
      :rows(columns) => Part.listing(edit sheet, numbers, schema, columns, matches)
      :totals(figures, group_by) => Part.of_groups(
        groups.total(edit sheet, figures, group_by, matching.rows_in(matches)),
        section_size,
      )
    })
  }

  database = Database.make("db")
  last = save_chain(database, found.chunks(2).map(pair => copy pair))
  Answer(
    Findings.read(database, last),
    query.selection,
    none,
    schema,
    100 * section_size,
    section_size,
  ).text()
}

// Answers a query of a small table in each order of its pages, and in sheets of each size.
fn small_answer(text: Str) -> Text {
  clients = ["Chen", "Baker, Inc.", "Chen", "Adams", "Chen"].map(client => Value.text(client))
  fees = [250, -100, Int.max_value(), 5, Int.max_value()].map(fee => Value.number(fee))
  order: [Size; 3] = each([0, 1, 2], [0, 2, 1], [1, 0, 2], [1, 2, 0], [2, 0, 1], [2, 1, 0])
  schema = Schema.parse(["client:text", "fee:money"])
  answer_of(text, schema, pack_pages([clients, fees], 2), order, each(1..=3), 1)
}

test "rows are listed in the order that they were loaded" {
  expect small_answer("list fee, client where fee < 3")
    == "fee,client\n2.50,Chen\n-1.00,\"Baker, Inc.\"\n0.05,Adams\n"
}

test "a sum is exact even if it's too large for a column" {
  expect small_answer("total count, sum(fee), min(client), max(fee)")
    == "count,sum(fee),min(client),max(fee)\n5,184467440737095517.69,Adams,92233720368547758.07\n"
}

test "groups are sorted" {
  expect small_answer("total count, min(fee) by client")
    == "client,count,min(fee)\nAdams,1,0.05\n\"Baker, Inc.\",1,-1.00\nChen,3,2.50\n"
}

test "an answer may have nothing in it" {
  (selection, expected) = each(
    ("list *", "client,fee\n"),
    ("total count by client", "client,count\n"),
    ("total count, sum(fee), max(fee)", "count,sum(fee),max(fee)\n0,0.00,\n"),
  )
  expect small_answer("{selection} where client = Nobody") == expected
}

test "an answer is the plain way's, however its pages come and it's cut up" (seed: u32) {
  var rng = random.new(seed)
  schema = Schema.parse(["id:int", "client:text", "fee:money", "due:date"])
  count = 1 + rng.below(300)
  columns = schema.columns.map(column => any_column(edit rng, column.kind, count))
  selection = pick(edit rng, [
    "list *",
    "list client",
    "list fee, client, fee",
    "total count, sum(fee), min(client)",
    "total sum(id), count, max(due) by client",
    "total count, max(client) by id",
  ])
  text = "{selection} {pick(edit rng, ["", "where id > 0", "where fee < 2 or client contains 1"])}"

  blocks = pack_pages(columns, pick(edit rng, [7, 50, 120]))
  var order = List.filled_by(blocks.size, at => Size(at))
  rng.shuffle(edit order)
  answer = answer_of(text, schema, blocks, order, 1 + rng.below(4), pick(edit rng, [1, 3, 128]))
  expect answer.cut('\n').1 == plain.lines(parser.parse(text, schema), schema, columns)
}

// A part that's too large to be inside its link, of a page whose lines are its number.
fn large_part(page: Size) -> Part {
  lines = "{page}\n".repeat(2100).into_bytes()
  Part { contents: :lines([page]), pieces: Blocks { bounds: [0, lines.size], bytes: lines } }
}

test "large parts can be printed after their files are removed, however many there are" {
  database = Database.make("db")
  count = max_open_files + 3
  findings =
    Findings.read(database, save_chain(database, List.filled_by(count, page => [large_part(page)])))
  expect findings.files.size == max_open_files

  for file in 0..count { io.remove("db/findings/{file}", durable: false) }

  expect Answer(findings, :rows([0]), none, Schema.parse(["id:int"])).text()
    == "id\n" + List.filled_by(count, page => "{page}\n".repeat(2100)).join("")
}

test "damage to a large part is found before anything is printed" {
  database = Database.make("db")
  last = save_chain(database, [[large_part(0), large_part(1)]])
  at = each(0, 4199, 4200, 8399)
  Fs.files["db/findings/0"][at] ^= 1
  expect Findings.read(database, last) fails Damaged { file: "findings/0" }
}
