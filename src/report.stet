// What the commands print about a database.
import unicode
import ./catalog { Catalog }

pub fn describe(catalog: Catalog) -> Text {
  columns: List<List<Text>> = catalog.schema.columns.map(column => [column.name, column.kind.name])
  size = "{catalog.row_count.with_noun("row", "rows")} in {catalog.pages.size.with_noun("page", "pages")}"
  "{unicode.format_table(columns, [])}{size}\n"
}
