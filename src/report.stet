// What the commands print about a database.
import unicode
import ./catalog { Catalog }
import ./progress { Progress }
import ./scanning { Step }

pub fn describe(catalog: Catalog) -> Text {
  var columns: List<List<Text>> =
    catalog.schema.columns.map(column => [column.name, column.kind.name])
  for index in catalog.indexes { columns[index.column].push("indexed") }
  size = "{catalog.row_count.with_noun("row", "rows")} in {catalog.pages.size.with_noun("page", "pages")}"
  "{unicode.format_table(columns, [])}{size}\n"
}

pub fn status(progress: Progress) -> Text {
  var rows: List<List<Text>> = [["id", "state", "route", "pages", "query"]]
  for id, ticket in progress.tickets {
    needed = ticket.pages_needed
    (state, pages): (Text, Text) = match ticket.state {
      :waiting(waiter) => ("waiting", "{needed - waiter.pending.count()}/{needed}")
      :done => ("done", "{needed}/{needed}")
      :canceled => ("canceled", "-")
      :failed(_) => ("failed", "-")
    }

    route: Text = if ticket.pages_skipped > 0 { "index" } else { "scan" }
    rows.push(["{id}", state, route, pages, ticket.text])
  }

  unicode.format_table(rows, [])
}

pub fn trace_line(step: Step) -> Text {
  reason = if step.overdue is some(id) { " (query {id} was overdue)" } else { "" }
  "page {step.page} for {step.queries.map(id => "{id}").join(", ")}{reason}\n"
}
