// Finds the cells of well-formed CSV without copying them, so that each core can read a piece.
// It doesn't say what's wrong with other CSV, which is left to the library's reader.
import masks
import parallel
import ./spans { Span }

// Returns where to cut the rows from `start` on, about every `piece_size` bytes. The first cut is
// `start`, and the last is the end.
pub fn cuts(input: [u8], start: Size, piece_size: Size) -> List<Size> {
  pieces = input[start..].chunks(piece_size).list()
  var found: List<Size> = [start], is_quoted = false
  for at, quotes in parallel.map(pieces, count_quotes) {
    if at > 0 and row_end(pieces[at], is_quoted) is some(end) {
      found.push(start + at * piece_size + end)
    }

    is_quoted = is_quoted != (quotes % 2 == 1)
  }

  found.push(input.size)
  found
}

// Only whether the count is odd matters, so it may wrap.
simd fn count_quotes(bytes: [u8]) -> u8 {
  var count: u8 = 0
  for byte in bytes { count = count +% u8(Int(byte == '"')) }
  count
}

fn row_end(bytes: [u8], starts_quoted: Bool) -> Size? {
  var is_quoted = starts_quoted
  for at, byte in bytes {
    if byte == '"' { is_quoted = not is_quoted }
    if byte == '\n' and not is_quoted { return at + 1 }
  }

  none
}

pub data Malformed {}

pub type Reader {
  input: [u8],
  separator: u8,
  pub readonly at: Size,
  pub readonly rows: Size = 0,  // How many it has passed, including blank lines.

  // The current row's cells, without the quotes around them. A quote inside one is still doubled.
  pub readonly cells: List<Span> = [],
  pub readonly has_doubled_quote: Bool = false,
}

pub fn Reader.new(input: [u8], start: Size, separator: u8) -> Reader {
  Reader { input, separator, at: start }
}

// Reads the next row that isn't blank, or returns false if there's none.
pub simd fn Reader.next(edit self) -> Bool {
  while @skip_line_ending() { @rows += 1 }
  if @at == @input.size { return false }
  @cells.clear()
  @has_doubled_quote = false
  loop {
    @cells.push(if @input.get(@at) == '"' { @quoted_cell() } else { @bare_cell() })
    if @input.get(@at) != @separator { break }
    @at += 1
  }

  if @at < @input.size and not @skip_line_ending() { fail Malformed {} }
  @rows += 1
  true
}

inline fn Reader.skip_line_ending(edit self) -> Bool {
  end = @at + Int(@input.get(@at) == '\r')
  if @input.get(end) != '\n' { return false }
  @at = end + 1
  true
}

inline fn Reader.bare_cell(edit self) -> Span {
  start = @at
  separator = @separator
  @at = find(
    @input,
    start,
    byte => (byte == separator) | (byte == '\n') | (byte == '\r') | (byte == '"'),
  )
  Span { start, end: @at }
}

inline fn Reader.quoted_cell(edit self) -> Span {
  start = @at + 1
  var end = find(@input, start, byte => byte == '"')
  while @input.get(end + 1) == '"' {
    @has_doubled_quote = true
    end = find(@input, end + 2, byte => byte == '"')
  }

  if end == @input.size { fail Malformed {} }
  @at = end + 1
  Span { start, end }
}

// Returns the position of the first such byte from `start` on, or else the end.
inline fn find(input: [u8], start: Size, is_wanted: fn(u8) -> Bool) -> Size {
  var at = start
  while at + 64 <= input.size {
    found = masks.bitmask_x64(k => is_wanted(input[at + k]))
    if found != 0 { return at + masks.first_set_bit(found) }
    at += 64
  }

  while at < input.size and not is_wanted(input[at]) { at += 1 }
  at
}

// Makes each doubled quote in the cell single, in place, and returns where the cell now is.
pub fn undouble_quotes(edit input: [u8], cell: Span) -> Span {
  var from = cell.start, to = cell.start
  while from < cell.end {
    size = min(input[from..cell.end].find_or_end('"') + 1, cell.end - from)
    input.copy_items(from, to, size)
    to += size
    from += size + 1
  }

  Span { start: cell.start, end: to }
}
