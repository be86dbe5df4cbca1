// Prints rows as lines of CSV, exactly as `Kind.format` and `csv.add_exact_row` would.
//
// Cells are written a word at a time into room that was made for them, and may run over into the
// next cell's place. So each function here returns where its cell really ends.
import time
import ./cells { Cells, Texts, size_of, spell_out, word_at, word_of }
import ./packing
import ./rows { Rows }
import ./schema { Kind }

// How a column's cells are printed.
type Style =
  | whole
  | money
  | date                           // each key is the digits of the year, the month and the day
  | plain(prefix: u64, size: Int)  // short texts that need no quotes, with up to 8 bytes of prefix
  | spelled(Texts)                 // each key is a position among these, which are ready to print

data Column { keys: List<Int>, style: Style }

pub type Printer { columns: List<Column>, max_line_bytes: Int }

// No number takes more room than this, with what may run over.
const max_number_bytes = 24

pub fn Printer.new(take rows: Rows, kinds: [Kind]) -> Printer {
  var columns = List<Column>()
  for at, cells in take rows.columns { columns.push(column_of(cells, kinds[at], kinds.size == 1)) }
  max_line_bytes = columns.sum(column => match column.style {
    :spelled(_) => short_copy + 1
    else => max_number_bytes
  })

  Printer { columns, max_line_bytes }
}

fn column_of(take cells: Cells, kind: Kind, is_alone: Bool) -> Column {
  Cells { keys, spelling } = take cells
  match spelling {
    :numbers => match kind {
      :date if not keys.is_empty() => Column { keys: spell_dates(keys), style: :date }
      :money => Column { keys, style: :money }
      else => Column { keys, style: :whole }
    }
    :listed(texts) => Column { keys, style: :spelled(quoted(texts, is_alone)) }
    :short(prefix) => if prefix.size <= 8 and are_plain(prefix, keys, is_alone) {
      Column { keys, style: :plain(word_at(prefix, 0), prefix.size) }
    } else {
      texts = quoted(spell_out(prefix, keys), is_alone)
      Column { keys: List.filled_by(keys.size, row => row), style: :spelled(texts) }
    }
  }
}

const special = ascii_set(",\"\r\n")
const byte_order_mark = "\u{feff}"

fn needs_quotes(text: [u8], is_alone: Bool) -> Bool {
  text.find_in(special) is not none
    or text.starts_with(byte_order_mark)
    or is_alone and (text.is_empty() or text == "\\.")
}

// Returns true only if none of these short texts needs quotes.
simd fn are_plain(prefix: [u8], keys: [Int], is_alone: Bool) -> Bool {
  if prefix.find_in(special) is not none or prefix.has(byte_order_mark[0]) { return false }

  var found: u64 = 0
  for key in keys {
    word = word_of(key)
    found |= matches(word, ',') | matches(word, '"') | matches(word, '\r') | matches(word, '\n')
    found |= matches(word, byte_order_mark[0])
  }

  found == 0
    and not (is_alone
      and (prefix.starts_with("\\")
        or prefix.is_empty() and keys.any(key => word_of(key) >> 56 is 0 | 0x5c)))
}

const every_byte: u64 = 0x0101_0101_0101_0101

// Returns 0 unless the word has this byte.
inline fn matches(word: u64, byte: u8) -> u64 {
  differences = word ^ (every_byte * u64(byte))
  (differences -% every_byte) & ~differences & (every_byte << 7)
}

// A spelled text of up to this size is copied as one block of this size.
const short_copy = 32

// Returns the texts with the quotes that they need, and spare bytes after the last.
fn quoted(texts: Texts, is_alone: Bool) -> Texts {
  var ready = Texts {}
  if not is_alone
      and texts.bytes.find_in(special) is none
      and not texts.bytes.has(byte_order_mark[0]) {
    ready = texts
  } else {
    for at in 0..texts.count() {
      text = texts.get(at)
      if needs_quotes(text, is_alone) {
        ready.bytes.push('"')
        for byte in text { ready.bytes.grow_by(1 + Int(byte == '"'), byte) }
        ready.bytes.push('"')
      } else {
        ready.bytes.extend(text)
      }

      ready.bounds.push(ready.bytes.size)
    }
  }

  ready.bytes.grow_by(short_copy, 0)
  ready
}

// Adds the lines of the rows from `start` up to `end`.
pub fn Printer.add_lines(self, start: Int, end: Int, edit out: List<u8>) {
  // Room is made for a few lines at a time, so that it's still in the cache when they're written.
  for first in start..end by 64 {
    (last, at) = (min(first + 64, end), out.size)
    var room = (last - first) * @max_line_bytes
    for column in @columns {
      if column.style is :spelled(texts) {
        room += column.keys[first..last].sum(key => texts.get(key).size)
      }
    }

    out.grow_by(room, 0)
    out.truncate(at + put_lines(@columns, first, last, edit out[at..]))
  }
}

simd fn put_lines(columns: [Column], start: Int, end: Int, edit out: [u8]) -> Int {
  var at = 0
  for row in start..end {
    for column in columns {
      key = column.keys[row]
      at = match column.style {
        :whole => put_whole(key, edit out, at)
        :money => put_money(key, edit out, at)
        :date => put_date(key, edit out, at)
        :plain(prefix, size) => {
          out.store_be64(at, prefix)
          out.store_be64(at + size, word_of(key))
          at + size + size_of(word_of(key))
        }
        :spelled(texts) => {
          (from, size) = (texts.bounds[key], texts.get(key).size)
          if size <= short_copy {
            out[at..at + short_copy].copy_from(texts.bytes[from..from + short_copy])
          } else {
            out[at..at + size].copy_from(texts.get(key))
          }

          at + size
        }
      }

      out[at] = ','
      at += 1
    }

    out[at - 1] = '\n'
  }

  at
}

const eight_digits = 100_000_000
const zeros: u64 = every_byte * 0x30

const four_digits: List<u32> = List.filled_by(10_000, number => {
  u32(
    (number / 1000)
      | ((number / 100 % 10) << 8)
      | ((number / 10 % 10) << 16)
      | ((number % 10) << 24)
  )
})

// Returns the value of each of a number's 8 digits in a byte, the first digit being the lowest
// byte.
inline fn digits_of(number: Int) -> u64 {
  require 0 <= number < eight_digits

  u64(four_digits[number / 10_000]) | (u64(four_digits[number % 10_000]) << 32)
}

// Leaves out zeros at the front, but keeps at least `fewest` digits.
inline fn put_digits(digits: u64, fewest: Int, edit out: [u8], at: Int) -> Int {
  require 1 <= fewest <= 8

  skipped = (digits | (u64(1) << (64 - 8 * fewest))).trailing_zeros() / 8
  out.store_le64(at, (digits | zeros) >> (8 * skipped))
  at + 8 - skipped
}

inline fn put_whole(number: Int, edit out: [u8], at: Int) -> Int {
  if 0 <= number < eight_digits { return put_digits(digits_of(number), 1, edit out, at) }
  put_large(number, 1, edit out, at)
}

inline fn put_money(cents: Int, edit out: [u8], at: Int) -> Int {
  if not 0 <= cents < eight_digits {
    end = put_large(cents, 3, edit out, at)
    out.copy_items(end - 2, end - 1, 2)
    out[end - 2] = '.'
    return end + 1
  }

  digits = digits_of(cents)
  end = put_digits(digits, 3, edit out, at)
  out.store_le32(end - 2, u32(((digits | zeros) >> 48) << 8) | '.')
  end + 1
}

// Puts any number, eight digits at a time.
fn put_large(number: Int, fewest: Int, edit out: [u8], start: Int) -> Int {
  var at = start
  if number < 0 {
    out[at] = '-'
    at += 1
  }

  parts = [
    number / eight_digits / eight_digits,
    number / eight_digits % eight_digits,
    number % eight_digits,
  ]
  first = parts.find_where(part => part != 0) else 2
  for place in first..3 {
    kept = if place > first { 8 } else if place == 2 { fewest } else { 1 }
    at = put_digits(digits_of(parts[place].abs()), kept, edit out, at)
  }

  at
}

// Replaces each day's number with its date's digits. Where days repeat, each is worked out once.
fn spell_dates(take days: List<Int>) -> List<Int> {
  range = packing.range_of(days)
  if range.span() >= u64(days.size) { return days.map(date_digits) }

  known = List.filled_by(range.high - range.low + 1, offset => date_digits(range.low + offset))
  for edit day in days { day = known[day - range.low] }
  days
}

fn date_digits(day: Int) -> Int {
  date = time.Date.from_day_number(day)
  Int(digits_of(date.year * 10_000 + date.month * 100 + date.day) | zeros)
}

inline fn put_date(key: Int, edit out: [u8], at: Int) -> Int {
  digits = u64.wrap(key)
  out.store_le64(
    at,
    (digits & 0xffff_ffff) | (((digits >> 32) & 0xffff) << 40) | 0x2d00_002d_0000_0000,
  )
  out.store_le16(at + 8, u16(digits >> 48))
  at + 10
}
