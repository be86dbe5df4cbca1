// The plain way to answer a query, a row and a value at a time, for the fast code to be compared
// with.
import csv
import ./query { Condition, Figure, Query }
import ./schema { Schema, Value }

pub fn meets(columns: [List<Value>], row: Int, condition: Condition) -> Bool {
  match condition {
    :compare(comparison) => comparison.accepts(columns[comparison.column][row])
    :negated(inner) => not meets(columns, row, inner)
    :all(parts) => parts.all(part => meets(columns, row, part))
    :any(parts) => parts.any(part => meets(columns, row, part))
  }
}

// Returns the lines of the answer that come after its header.
pub fn lines(query: Query, schema: Schema, columns: [List<Value>]) -> Text {
  rows =
    List.filled_by(columns[0].size, row => row).filter(row => meets(columns, row, query.condition))
  var text = ""
  match query.selection {
    :rows(listed) => for row in rows {
      add_line(edit text, listed.map(column => schema.format(column, columns[column][row])))
    }
    :totals(figures, none) =>
      add_line(edit text, figures.map(figure => total(figure, schema, columns, rows)))
    :totals(figures, some(column)) => {
      by_key = rows.group_by(row => copy columns[column][row])
      for key in sorted(by_key.keys()) {
        totals = figures.map(figure => total(figure, schema, columns, by_key[key]))
        add_line(edit text, [schema.format(column, key)] + totals)
      }
    }
  }

  text
}

fn total(figure: Figure, schema: Schema, columns: [List<Value>], rows: [Int]) -> Text {
  match figure {
    :count => "{rows.size}"
    :sum(column) => schema.columns[column].kind.format_number(rows.sum(row => {
      :number(number) = columns[column][row] else panic("only numbers are summed")
      i128(number)
    }))
    :min(column) | :max(column) => {
      values = sorted(rows.map(row => copy columns[column][row]))
      end = (if figure is :min(_) { values.first() } else { values.last() }) else return ""
      schema.format(column, end)
    }
  }
}

fn sorted(take values: List<Value>) -> List<Value> {
  values.sort_with((a, b) => a.is_before(b))
  values
}

fn add_line(edit text: Text, cells: [Text]) { csv.add_exact_row(edit text, cells, ',', :lf) }
