// Reads the text of a query, which has one of these forms:
//
//     list (* | COLUMN, …) [where CONDITION] [limit N]
//     total FIGURE, … [by COLUMN] [where CONDITION]
//
// It also reads those of an update and a delete:
//
//     COLUMN = VALUE, … where CONDITION
//     where CONDITION
import scan { Scanner }
import ./query {
  Action, Change, Comparison, Condition, Figure, Operator, Query, RowLimit, Selection,
}
import ./refusal { Refusal }
import ./schema { Kind, Schema, Value, name_characters }

// A value that has any other character needs quotes.
const bare_value_characters =
  ascii_set_where(c => c is 'a'..='z' | 'A'..='Z' | '0'..='9' | '_' | '.' | '-' | '+')

pub fn parse(text: Str, schema: Schema) -> Query { parse_with(text, schema, Parser.query) }

// Reads a query that this or an earlier version of the program accepted, as it was read then.
pub fn parse_saved(text: Str, schema: Schema) -> Query {
  parse_with(text, schema, Parser.query, is_saved: true)
}

pub fn parse_update(text: Str, schema: Schema) -> Change { parse_with(text, schema, Parser.update) }

pub fn parse_delete(text: Str, schema: Schema) -> Change { parse_with(text, schema, Parser.delete) }

fn parse_with<T: Owned>(
  text: Str,
  schema: Schema,
  form: fn(edit Parser) -> T fails scan.ParseError | TooDeep,
  is_saved: Bool = false,
) -> T {
  var parser = Parser { input: scan.new(text), schema, is_saved }
  form(edit parser) catch failure {
    problem = match failure {
      scan.ParseError(error) =>
        "{error.message}, at character {text[..error.offset].char_count() + 1}"
      TooDeep(_) => "the condition is nested too deeply"
    }

    fail Refusal { message: "{problem} of: {text}" }
  }
}

type Parser { input: Scanner, schema: read Schema, is_saved: Bool }

fn Parser.query(edit self) -> Query {
  selection = @selection()
  condition: Condition = if @keyword("where") { @alternatives() } else { :all([]) }
  if selection is not :rows(_) { @refuse_limit() }
  limit: RowLimit? = if @keyword("limit") { @row_limit() } else { none }
  if @input.skip_to_token() is not none { fail @error("expected the end of the query") }
  Query { selection, condition, limit }
}

fn Parser.row_limit(edit self) -> RowLimit {
  start = @start()
  if @input.eat_word(bare_value_characters).to_int() is some(rows) and rows >= 0 { return rows }
  fail @input.error_at(start, "expected a whole number from 0 to {Int.max_value()}")
}

fn Parser.refuse_limit(edit self) {
  start = @start()
  if @keyword("limit") { fail @input.error_at(start, "only a list can have a limit") }
}

fn Parser.update(edit self) -> Change {
  var values = Map<Size, Value>()
  loop {
    start = @start()
    column = @column()
    if values.has(column) {
      fail @input.error_at(start, "{@schema.columns[column].name} is set twice")
    }

    @input.expect_token("=")
    values[column] = @value(@schema.columns[column].kind)
    if not @input.eat_token(",") { return @change(:update(values)) }
  }
}

fn Parser.delete(edit self) -> Change { @change(:delete) }

fn Parser.change(edit self, take action: Action) -> Change {
  if not @keyword("where") { fail @error("expected where") }
  condition = @alternatives()
  @refuse_limit()
  if @input.skip_to_token() is not none { fail @error("expected the end of the condition") }
  Change { action, condition }
}

fn Parser.selection(edit self) -> Selection {
  if @keyword("list") {
    if @input.eat_token("*") {
      return :rows(List.filled_by(@schema.columns.size, at => Size(at)))
    }

    var columns: List<Size> = [@column()]
    while @input.eat_token(",") { columns.push(@column()) }
    return :rows(columns)
  }

  if not @keyword("total") { fail @error("expected list or total") }
  var figures: List<Figure> = [@figure()]
  while @input.eat_token(",") { figures.push(@figure()) }
  :totals(figures, if @keyword("by") { @column() } else { none })
}

fn Parser.figure(edit self) -> Figure {
  if @keyword("count") { return :count }
  if @keyword("min") { return :min(@argument()) }
  if @keyword("max") { return :max(@argument()) }

  start = @start()
  if not @keyword("sum") { fail @error("expected count, sum, min or max") }
  column = @argument()
  if @schema.columns[column].kind is :date | :text {
    fail @input.error_at(start, "only an int or money column has a sum")
  }

  :sum(column)
}

fn Parser.argument(edit self) -> Size {
  @input.expect_token("(")
  column = @column()
  @input.expect_token(")")
  column
}

// `not` binds most tightly, then `and`, and then `or`.
fn Parser.alternatives(edit self) -> Condition {
  var parts: List<Condition> = [@requirements()]
  while @keyword("or") { parts.push(@requirements()) }
  if parts.size == 1 { parts.remove(0) } else { :any(parts) }
}

fn Parser.requirements(edit self) -> Condition {
  var parts: List<Condition> = [@term()]
  while @keyword("and") { parts.push(@term()) }
  if parts.size == 1 { parts.remove(0) } else { :all(parts) }
}

fn Parser.term(edit self) -> Condition {
  // A saved query that overflowed the stack would stop the scan for everyone.
  max_depth 256

  if @keyword("not") { return :negated(@term()) }
  if not @input.eat_token("(") { return :compare(@comparison()) }
  inner = @alternatives()
  @input.expect_token(")")
  inner
}

fn Parser.comparison(edit self) -> Comparison {
  column = @column()
  kind = @schema.columns[column].kind
  operator_start = @start()
  operator = @operator()
  if operator is :contains and kind is not :text {
    fail @input.error_at(operator_start, "only a text column can contain something")
  }

  Comparison { column, operator, value: @value(kind) }
}

fn Parser.value(edit self, kind: Kind) -> Value {
  start = @start()
  text = if @input.eat_token("'") { @rest_of_quoted() } else { @bare_value(kind) }
  kind.parse(text) else fail @input.error_at(start, "expected {kind.description}")
}

fn Parser.operator(edit self) -> Operator {
  for operator in Operator.all {
    is_next = if operator is :contains {
      @keyword(operator.symbol)
    } else {
      @input.eat_token(operator.symbol)
    }

    if is_next { return operator }
  }

  fail @error("expected =, !=, <, <=, >, >= or contains")
}

fn Parser.bare_value(edit self, kind: Kind) -> Text {
  start = @start()
  word = @input.eat_word(bare_value_characters)
  if word.is_empty() { fail @error("expected a value") }

  names_texts = @schema.find(word) is some(column) and @schema.columns[column].kind is :text
  if kind is :text and names_texts and not @is_saved {
    fail @input.error_at(
      start,
      "{word} is a column, which can't be a value (put it in quotes if you mean the text)",
    )
  }

  word
}

// As in SQL, a quote inside quotes is written twice.
fn Parser.rest_of_quoted(edit self) -> Text {
  var text = ""
  loop {
    text.add(@input.eat_until('\''))
    if not @input.eat("'") { fail @error("expected a closing quote") }
    if not @input.eat("'") { return text }
    text.add("'")
  }
}

fn Parser.column(edit self) -> Size {
  start = @start()
  name = @input.eat_word(name_characters)
  if name.is_empty() { fail @error("expected a column") }
  @schema.find(name) else fail @input.error_at(start, "there's no column named {name}")
}

fn Parser.keyword(edit self, word: Str) -> Bool { @input.eat_keyword(word, name_characters) }

// Returns where the next token begins.
fn Parser.start(edit self) -> Size {
  _ = @input.skip_to_token()
  @input.offset()
}

fn Parser.error(edit self, message: Str) -> scan.ParseError {
  start = @start()
  @input.error_at(start, message)
}
