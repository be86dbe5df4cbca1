import ./parser
import ./schema { Schema }

fn shared_page() -> SharedPage {
  SharedPage(Page.of([
    [:number(10), :text("open")],
    [:number(20), :text("filed")],
    [:number(30), :text("open")],
    [:number(10), :text("reopened")],
  ]))
}

fn SharedPage.rows_where(edit self, text: Str) -> List<Size> {
  query = parser.parse("list * where {text}", Schema.parse(["fee:int", "status:text"]))
  @matching(query.condition).list()
}

test "a condition picks out its rows" {
  var page = shared_page()
  expect page.rows_where("fee = 10") == [0, 3]
  expect page.rows_where("not fee = 10") == [1, 2]
  expect page.rows_where("status contains open and fee < 30") == [0, 3]
  expect page.rows_where("status < open or fee > 20") == [1, 2]
  expect page.rows_where("status = closed").is_empty()
  expect page.matching(:all([])).list() == [0, 1, 2, 3]
}

test "a comparison that queries have in common is evaluated once" {
  var page = shared_page()
  expect page.rows_where("status = open and fee > 10") == [2]
  expect page.rows_where("fee = 20 or not status = 'open'") == [1, 3]
  expect page.rows_where("status = open") == [0, 2]
  expect page.comparisons_evaluated() == 3 and page.comparisons_reused == 2
}
