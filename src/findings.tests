import ./filter { SharedPage }
import ./parser

fn pages() -> List<Page> {
  [
    Page.of([[:text("Chen"), :number(250)], [:text("Baker, Inc."), :number(-100)]]),
    Page.of([[:text("Chen"), :number(Int.max_value())]]),
    Page.of([[:text("Adams"), :number(5)], [:text("Chen"), :number(Int.max_value())]]),
  ]
}

// Answers a query in each order of the pages, with the findings saved and merged at each point.
fn answer_of(text: Str) -> Text {
  schema = Schema.parse(["client:text", "fee:money"])
  query = parser.parse(text, schema)
  order: [Size; 3] = each([0, 1, 2], [0, 2, 1], [1, 0, 2], [1, 2, 0], [2, 0, 1], [2, 1, 0])
  saved_after = each(0..3)
  var merged = Findings {}, recent = Findings {}
  for at, number in order {
    var read = SharedPage(pages()[number])
    rows = read.matching(query.condition).list()
    recent.add(query.selection, schema, number, read.page, rows)
    if at == saved_after {
      merged = bytes.try_decode<Findings>(bytes.encode(recent)) else panic("findings read back")
      recent = Findings {}
    }
  }

  merged.merge(recent)
  merged.answer(query.selection, schema)
}

test "rows are listed in the order that they were loaded" {
  expect answer_of("list fee, client where fee < 3")
    == "fee,client\n2.50,Chen\n-1.00,\"Baker, Inc.\"\n0.05,Adams\n"
}

test "a sum is exact even if it's too large for a column" {
  expect answer_of("total count, sum(fee), min(client), max(fee)")
    == "count,sum(fee),min(client),max(fee)\n5,184467440737095517.69,Adams,92233720368547758.07\n"
}

test "groups are sorted" {
  expect answer_of("total count, min(fee) by client")
    == "client,count,min(fee)\nAdams,1,0.05\n\"Baker, Inc.\",1,-1.00\nChen,3,2.50\n"
}

test "an answer may have nothing in it" {
  (selection, expected) = each(
    ("list *", "client,fee\n"),
    ("total count by client", "client,count\n"),
    ("total count, sum(fee), max(fee)", "count,sum(fee),max(fee)\n0,0.00,\n"),
  )
  expect answer_of("{selection} where client = Nobody") == expected
}
