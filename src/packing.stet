// Stores a list of numbers in as few bits as a quick look at them can find.
//
// The bytes don't say how many numbers there are, so the reader has to know. They're only read once
// their checksum has passed, so bytes that make no sense are a bug.
import leb128

// The first byte of a packed list, which says how the rest is to be read.
type Scheme =
  | offsets      // each number's distance from the least, all in the same number of bits
  | differences  // the first number, and then the steps between them as offsets
  | dictionary   // the distinct numbers, and then each one's position among them as offsets
  | squeezed     // the bits that are the same in all, and then the list without those bits

// Numbers that fit in this many bits aren't worth the search for a dictionary or for idle bits.
const narrow_bits = 20

// Numbers are dealt out in turn to this many streams of bits, so that vectors can pack them.
const lanes = 8

pub type Width = Int where 0 <= it <= 64

pub fn put(edit out: List<u8>, numbers: [Int]) {
  if numbers.is_empty() { return }

  range = range_of(numbers)
  if range.width() > narrow_bits {
    if dictionary_of(numbers) is some((distinct, positions)) {
      put_scheme(edit out, :dictionary)
      leb128.put(edit out, u64(distinct.size))
      put_offsets(edit out, distinct, range)
      return put_offsets(edit out, positions, Range { low: 0, high: distinct.size - 1 })
    }

    varying = varying_bits(numbers)
    if varying.count_ones() < range.width() {
      put_scheme(edit out, :squeezed)
      out.put_le64(varying)
      out.put_le64(u64.wrap(numbers[0]) & ~varying)
      kept = squeeze(numbers, varying)
      return put_plainly(edit out, kept, range_of(kept))
    }
  }

  put_plainly(edit out, numbers, range)
}

// Fills `numbers` from the list that was packed at `at`, and moves `at` past it.
pub fn get(packed: [u8], edit at: Int, edit numbers: [Int]) {
  if numbers.is_empty() { return }

  at += 1
  match Scheme.all[packed[at - 1]] {
    :offsets => get_offsets(packed, edit at, edit numbers)
    :differences => {
      var number = get_signed(packed, edit at)
      numbers[0] = number
      get_offsets(packed, edit at, edit numbers[1..])
      for edit step in numbers[1..] {
        number = number +% step
        step = number
      }
    }
    :dictionary => {
      var distinct = List.filled(get_size(packed, edit at), 0)
      get_offsets(packed, edit at, edit distinct)
      get_offsets(packed, edit at, edit numbers)
      for edit number in numbers { number = distinct[number] }
    }
    :squeezed => {
      (varying, constant) = (packed.load_le64(at), packed.load_le64(at + 8))
      at += 16
      get(packed, edit at, edit numbers)
      spread(edit numbers, varying, constant)
    }
  }
}

pub fn put_size(edit out: List<u8>, size: Size) { leb128.put(edit out, u64(size)) }

pub fn get_size(packed: [u8], edit at: Int) -> Size {
  Size(leb128.read(packed, edit at) else panic("a size was packed here"))
}

fn get_signed(packed: [u8], edit at: Int) -> Int {
  leb128.from_zigzag(leb128.read(packed, edit at) else panic("a number was packed here"))
}

fn put_scheme(edit out: List<u8>, scheme: Scheme) { out.push(u8(Int(scheme))) }

pub data Range { low: Int, high: Int }

// The distance between two Ints always fits in a u64, so offsets are computed modulo 2^64.
pub fn Range.span(self) -> u64 { u64.wrap(@high -% @low) }

pub fn Range.width(self) -> Width { @span().bit_width() }

pub simd fn range_of(numbers: [Int]) -> Range {
  require not numbers.is_empty()

  var low = numbers[0], high = numbers[0]
  for number in numbers {
    low = min(low, number)
    high = max(high, number)
  }

  Range { low, high }
}

// Packs offsets or differences, whichever are narrower.
fn put_plainly(edit out: List<u8>, numbers: [Int], range: Range) {
  // Steps can only be narrower if they all are, so a few are enough to rule most lists out.
  if numbers.size > 2 and range_of(steps_of(numbers.first_items(9))).width() < range.width() {
    steps = steps_of(numbers)
    step_range = range_of(steps)
    if step_range.width() < range.width() {
      put_scheme(edit out, :differences)
      leb128.put_zigzag(edit out, numbers[0])
      return put_offsets(edit out, steps, step_range)
    }
  }

  put_scheme(edit out, :offsets)
  put_offsets(edit out, numbers, range)
}

simd fn steps_of(numbers: [Int]) -> List<Int> {
  require not numbers.is_empty()

  var steps = List.filled(numbers.size - 1, 0)
  for at in 0..steps.size { steps[at] = numbers[at + 1] -% numbers[at] }
  steps
}

const dictionary_slots = 2048

// Returns the distinct numbers and each number's position among them, unless few are repeated.
fn dictionary_of(numbers: [Int]) -> (List<Int>, List<Int>)? {
  var distinct = List<Int>(), positions = List.filled(numbers.size, 0)
  var slots = [u16(0); dictionary_slots]  // a position plus 1, or 0 if the slot is free
  most = min(numbers.size / 3, dictionary_slots / 2)
  for at, number in numbers {
    var slot = hash(number) % dictionary_slots
    while slots[slot] != 0 and distinct[slots[slot] - 1] != number {
      slot = (slot + 1) % dictionary_slots
    }

    if slots[slot] == 0 {
      if distinct.size >= min(most, 48 + at / 4) { return none }
      distinct.push(number)
      slots[slot] = u16(distinct.size)
    }

    positions[at] = slots[slot] - 1
  }

  (distinct, positions)
}

// Whether the numbers would be packed with a dictionary, if they were far apart.
pub fn has_repeats(numbers: [Int]) -> Bool { dictionary_of(numbers) is not none }

// Every bit of the number affects every bit of the result.
pub fn hash(number: Int) -> Size {
  (bits, multiplier) = (u64.wrap(number), u64(0x9e37_79b9_7f4a_7c15))
  Size(((bits *% multiplier) ^ bits.mul_high(multiplier)) >> 24)
}

// Returns a mask of the bits that aren't the same in all of the numbers.
pub simd fn varying_bits(numbers: [Int]) -> u64 {
  require not numbers.is_empty()

  first = numbers[0]
  var varying = 0
  for number in numbers { varying |= number ^ first }
  u64.wrap(varying)
}

// Some neighboring bits of a mask, and how far down they move once the gaps below them are closed.
data Field { mask: u64, shift: Shift }
type Shift = Int where 0 <= it < 64

fn fields_of(mask: u64) -> List<Field> {
  var fields = List<Field>(), rest = mask
  while rest != 0 {
    start = rest.trailing_zeros()
    field = rest & ~(rest +% (u64(1) << start))
    fields.push(Field { mask: field, shift: start - (mask ^ rest).count_ones() })
    rest ^= field
  }

  fields
}

// Keeps each number's bits that are in `mask`, side by side.
pub simd fn squeeze(numbers: [Int], mask: u64) -> List<Int> {
  var kept = List.filled(numbers.size, 0)
  for field in fields_of(mask) {
    (bits, shift) = (field.mask, field.shift)
    for at in 0..numbers.size {
      kept[at] |= Int.wrap((u64.wrap(numbers[at]) & bits) >> shift)
    }
  }

  kept
}

// Undoes `squeeze`, taking the other bits from `constant`.
pub simd fn spread(edit numbers: [Int], mask: u64, constant: u64) {
  fields = fields_of(mask)
  var whole = [u64(0); 512]
  for start in 0..numbers.size by 512 {
    edit part = numbers[start..min(start + 512, numbers.size)]
    whole.fill(constant)
    for field in fields {
      (bits, shift) = (field.mask, field.shift)
      for at in 0..part.size { whole[at] |= (u64.wrap(part[at]) <<% shift) & bits }
    }

    for at in 0..part.size { part[at] = Int.wrap(whole[at]) }
  }
}

const row_bytes = 8 * lanes

// How many bytes the streams take, each being a whole number of 64-bit words.
fn packed_size(count: Size, width: Width) -> Int {
  (count.ceil_div(lanes) * width).ceil_div(64) * row_bytes
}

simd fn put_offsets(edit out: List<u8>, numbers: [Int], range: Range) {
  (low, width) = (range.low, range.width())
  leb128.put_zigzag(edit out, low)
  out.push(u8(width))
  if width == 0 { return }

  var at = out.size, words = [u64(0); lanes], filled: Shift = 0
  out.grow_by(packed_size(numbers.size, width), 0)
  whole = numbers.size / lanes * lanes
  var last = [low; lanes]
  last[..numbers.size - whole].copy_from(numbers[whole..])

  for start in 0..numbers.size by lanes {
    row = if start < whole { numbers[start..start + lanes] } else { last[..] }
    var offsets = [u64(0); lanes]
    for k in 0..lanes { offsets[k] = u64.wrap(row[k] -% low) }
    for k in 0..lanes { words[k] |= offsets[k] <<% filled }
    if filled + width >= 64 {
      store_row(edit out[at..at + row_bytes], words)
      at += row_bytes
      for k in 0..lanes { words[k] = (offsets[k] >> 1) >> (63 - filled) }
    }

    filled = (filled + width) % 64
  }

  if filled > 0 { store_row(edit out[at..at + row_bytes], words) }
}

inline fn store_row(edit row: [u8], words: [u64; lanes]) {
  require row.size == row_bytes

  for k in 0..lanes { row.store_le64(8 * k, words[k]) }
}

simd fn get_offsets(packed: [u8], edit at: Int, edit numbers: [Int]) {
  low = get_signed(packed, edit at)
  width = Width(packed[at])
  streams = packed[at + 1..at + 1 + packed_size(numbers.size, width)]
  at += 1 + streams.size
  if width == 0 { return numbers.fill(low) }

  whole = numbers.size / lanes
  for index in 0..whole {
    get_row(streams, index * width, width, low, edit numbers[index * lanes..(index + 1) * lanes])
  }

  if whole * lanes < numbers.size {
    var last = [0; lanes]
    get_row(streams, whole * width, width, low, edit last)
    numbers[whole * lanes..].copy_from(last[..numbers.size % lanes])
  }
}

// Reads the number that starts at `bit` in each stream.
inline fn get_row(streams: [u8], bit: Int, width: Width, low: Int, edit row: [Int]) {
  require bit >= 0, width > 0, row.size == lanes

  // These are the same words if the numbers end in the one that they start in.
  (start, end) = (bit / 64 * row_bytes, (bit + width - 1) / 64 * row_bytes)
  (first, second) = (streams[start..start + row_bytes], streams[end..end + row_bytes])
  (shift, mask) = (bit % 64, u64.max_value() >> (64 - width))
  var words = [u64(0); lanes]
  for k in 0..lanes {
    words[k] =
      (first.load_le64(8 * k) >> shift) | ((second.load_le64(8 * k) <<% 1) <<% (63 - shift))
  }

  for k in 0..lanes { row[k] = low +% Int.wrap(words[k] & mask) }
}
