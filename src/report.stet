// What the commands print about a database.
import unicode
import ./catalog { Catalog }

pub fn describe(catalog: Catalog) -> Text {
  unicode.format_table(catalog.schema.columns.map(column => [column.name, column.kind.name]), [])
}
