// What the commands print about a database.
import unicode
import ./catalog { Catalog }
import ./progress { Progress }
import ./scanning { Step }
import ./work { Work }

pub fn describe(catalog: Catalog) -> Text {
  var columns: List<List<Text>> =
    catalog.schema.columns.map(column => [column.name, column.kind.name])
  for index in catalog.indexes { columns[index.column].push("indexed") }
  size = "{catalog.row_count.with_noun("row", "rows")} in {catalog.pages().count().with_noun("page", "pages")}"
  "{unicode.format_table(columns, [])}{size}\n"
}

pub fn status(progress: Progress) -> Text {
  var rows: List<List<Text>> = [["id", "state", "route", "pages", "query"]]
  progress.each_query((id, ticket, headway) => {
    state: Text = match ticket.state {
      :waiting => "waiting"
      :done | :done_early(_) => "done"
      :canceled => "canceled"
      :failed(_) => "failed"
    }

    pages: Text = if headway is some(own) { "{own.had}/{ticket.pages_needed}" } else { "-" }
    route: Text = if ticket.pages_skipped > 0 { "index" } else { "scan" }
    rows.push(["{id}", state, route, pages, ticket.text])
  })

  unicode.format_table(rows, [])
}

pub fn trace_line(step: Step) -> Text {
  reason = if step.overdue is some(id) { " (query {id} was overdue)" } else { "" }
  "page {step.page} for {step.queries.map(id => "{id}").join(", ")}{reason}\n"
}

pub fn savings(work: Work) -> Text {
  lines: List<(Str, Int)> = [
    ("queries answered", work.answers),
    ("page reads", work.page_reads),
    ("  for overdue queries", work.overdue_reads),
    ("index reads", work.index_reads),
    ("reads if each query scanned alone", work.reads_alone()),
    ("reads saved", work.saved_by_sharing() + work.saved_by_indexes() + work.pages_spared),
    ("  by sharing", work.saved_by_sharing()),
    ("  by indexes", work.saved_by_indexes()),
    ("  by limits", work.pages_spared),
    ("comparisons evaluated on a page", work.comparisons_evaluated),
    ("comparisons reused", work.comparisons_reused),
  ]

  rows: List<List<Text>> = lines.map(((label, count)) => ["{label}", "{count}"])
  unicode.format_table(rows, [:left, :right])
}
