// Reads reviews from CSV, and tells praise from complaints.
import csv
import parallel
import unicode
import ./cells { Malformed }
import ./numbering
import ./spans { Span }

pub type Side = praise | complaint

pub type Stars = Decimal(2)
pub type Rating = Stars where 1 <= it <= 5

pub data Review {
  id: Text,
  name: Text,      // The reviewer's name, as it was written.
  reviewer: Size,  // Reviews by the same person have the same number.
  rating: Rating,
  text: Text,
}

// Returns none for a review in the middle, which usually mixes praise with complaints.
pub fn side_of(rating: Rating) -> Side? {
  if rating >= 4 { :praise } else if rating <= 2 { :complaint } else { none }
}

// Where a review's cells are. If there's no id, its span is empty, and the row's number stands in.
data Row { id: Span, name: Span, text: Span, number: Size, rating: Rating }

// All the reviews, whose text stays in the bytes that were read.
pub type Reviews {
  bytes: List<u8>,
  rows: List<Row>,
  pub readonly reviewers: List<u32>,
  pub readonly sides: List<Side?>,
}
  claim @sides.size == @rows.size == @reviewers.size
  claim every at in 0..@rows.size { @sides[at] == side_of(@rows[at].rating) }

// Each part of a review comes back as it went in, so the accessors can't mix two of them up.
pub fn Reviews.of(all: [Review]) -> Reviews {
  claim result.count() == all.size
  claim every at, review in all {
    result.text(at) == review.text
      and result.name(at) == review.name
      and (review.id.is_empty() or result.id(at) == review.id)
      and result.rating(at) == review.rating
      and result.reviewers[at] == review.reviewer
  }

  var bytes = List<u8>(), rows = List<Row>()
  for done, review in all {
    invariant rows.size == done and every at, row in rows { row.stores(all[at], bytes) }

    id = add_cell(review.id, edit bytes)
    name = add_cell(review.name, edit bytes)
    text = add_cell(review.text, edit bytes)
    rows.push(Row { id, name, text, number: 0, rating: review.rating })
  }

  Reviews.with_rows(bytes, rows, all.map(review => u32(review.reviewer)))
}

fn add_cell(text: Str, edit bytes: List<u8>) -> Span {
  bytes.extend(text)
  Span { start: bytes.size - text.size, end: bytes.size }
}

spec fn Row.stores(self, review: Review, bytes: [u8]) -> Bool {
  @id.is_within(bytes)
    and @name.is_within(bytes)
    and @text.is_within(bytes)
    and @id.bytes_in(bytes) == review.id.bytes
    and @name.bytes_in(bytes) == review.name.bytes
    and @text.bytes_in(bytes) == review.text.bytes
    and @rating == review.rating
}

fn Reviews.with_rows(
  take bytes: List<u8>,
  take rows: List<Row>,
  take reviewers: List<u32>,
) -> Reviews {
  require reviewers.size == rows.size

  sides = rows.map(row => side_of(row.rating))
  Reviews { bytes, rows, reviewers, sides }
}

pub fn Reviews.count(self) -> Size { @rows.size }

pub fn Reviews.byte_count(self) -> Size { @bytes.size }

pub fn Reviews.rating(self, at: Int) -> Rating { @rows[at].rating }

pub fn Reviews.name(self, at: Int) -> Str { cell(@bytes, @rows[at].name) }

// Like `text`, but it can't panic, which suits claims.
pub spec fn Reviews.text_bytes(self, at: Int) -> [u8] {
  if @rows.get(at) is some(row) { row.text.bytes_in(@bytes) } else { [] }
}

pub fn Reviews.text(self, at: Int) -> Str {
  claim result.bytes == @text_bytes(at)

  cell(@bytes, @rows[at].text)
}

// Returns a part of a review's text, without the cost of checking the rest.
pub fn Reviews.excerpt(self, at: Int, span: Span) -> Str {
  claim result.bytes == span.bytes_in(@text_bytes(at))

  text = @rows[at].text
  cell(@bytes[text.start..text.end], span)
}

pub fn Reviews.id(self, at: Int) -> Text {
  row = @rows[at]
  if row.id.start == row.id.end { "{row.number}" } else { cell(@bytes, row.id) }
}

fn cell(bytes: [u8], span: Span) -> Str {
  bytes[span.start..span.end].utf8()
    else panic("the input was checked, and is cut between characters")
}

pub type Problem =
  | not_utf8
  | missing_column(name: Text)
  | bad_rating(line: Size)
  | blank_id(line: Size)
  | repeated_id(line: Size, first_line: Size)

pub Problem is Shown {
  fn text(self) -> Text {
    match self {
      :not_utf8 => "the reviews aren't UTF-8 text"
      :missing_column(name) => "the first row has no column called \"{name}\""
      :bad_rating(line) => "line {line}: the rating must be from 1 to 5, such as 4 or 4.5"
      :blank_id(line) => "line {line}: the id is blank"
      :repeated_id(line, first_line) => "line {line}: the id is already used on line {first_line}"
    }
  }
}

fn find_column(reader: csv.Reader, name: Str) -> Size {
  reader.names.find_where(heading => heading == name) else fail Problem.missing_column(name)
}

data Header { separator: u8, width: Size, id: Int?, name: Size, rating: Size, text: Size }

fn read_header(input: [u8]) -> (Header, csv.Reader) {
  text = input.utf8() else fail Problem.not_utf8
  separator = csv.guess_separator(text)
  var reader = csv.named_reader(text, separator)
  reader.rename_columns(name => name.trim().lower_ascii())
  header = Header {
    separator,
    width: reader.names.size,
    id: reader.names.find_where(heading => heading == "id"),
    name: find_column(reader, "reviewer"),
    rating: find_column(reader, "rating"),
    text: find_column(reader, "text"),
  }

  (header, reader)
}

// Reads pieces of about `piece_size` bytes on all cores. If it meets anything wrong, it starts
// again with `parse`, which finds the first problem and its line.
pub fn read(take input: List<u8>, piece_size: Size = 1 << 18) -> Reviews {
  (header, _) = read_header(input)
  Sheet { rows, reviewers, escaped } =
    take (Sheet.of(input, header, piece_size) catch _ { return Reviews.of(parse(input)) })

  var all = Reviews.with_rows(input, rows, reviewers)
  for at in escaped {
    edit row = all.rows[at]
    row.id = cells.undouble_quotes(edit all.bytes, row.id)
    row.name = cells.undouble_quotes(edit all.bytes, row.name)
    row.text = cells.undouble_quotes(edit all.bytes, row.text)
  }

  all
}

// `escaped` lists the rows that have a doubled quote.
data Sheet { rows: List<Row>, reviewers: List<u32>, escaped: List<Size> }

fn Sheet.of(input: [u8], header: Header, piece_size: Size) -> Sheet {
  var top =
    cells.Reader.new(input, if input.starts_with("\u{feff}") { 3 } else { 0 }, header.separator)
  if not top.next() { fail Malformed {} }
  cuts = cells.cuts(input, top.at, piece_size)
  pieces =
    parallel.filled_by(cuts.size - 1, at => Piece.of(input[..cuts[at + 1]], cuts[at], header))

  var rows = List<Row>(), escaped = List<Size>(), passed = top.rows
  rows.reserve_exact(pieces.sum(piece => piece.rows.size))
  for piece in pieces {
    for at in piece.escaped { escaped.push(rows.size + at) }
    for row in piece.rows { rows.push(Row { ..row, number: passed + row.number }) }
    passed += piece.passed
  }

  (ids, people) = parallel.both_complete(
    () => numbering.of(
      pieces.flat_map(piece => piece.id_hashes),
      (a, b) => cell(input, rows[a].id) == cell(input, rows[b].id),
    ),
    () => numbering.of(
      pieces.flat_map(piece => piece.name_hashes),
      (a, b) => is_same_person(cell(input, rows[a].name), cell(input, rows[b].name)),
    ),
  )

  if ids.firsts.size < ids.numbers.size { fail Malformed {} }
  Sheet { rows, reviewers: people.numbers, escaped }
}

// Rows are counted from the start of the piece.
data Piece {
  rows: List<Row> = [],
  id_hashes: List<u32> = [],
  name_hashes: List<u32> = [],
  escaped: List<Size> = [],
  passed: Size = 0,
}

fn Piece.of(input: [u8], start: Size, header: Header) -> Piece {
  var piece = Piece {}, reader = cells.Reader.new(input, start, header.separator)
  while reader.next() {
    if reader.cells.size != header.width { fail Malformed {} }
    var id = Span { start: 0, end: 0 }
    if header.id is some(column) {
      id = trimmed(input, reader.cells[column])
      if id.start == id.end { fail Malformed {} }
      piece.id_hashes.push(hash_of(input[id.start..id.end], byte => byte))
    }

    name = reader.cells[header.name]
    piece.name_hashes.push(person_hash(cell(input, name)))
    rating = read_rating(cell(input, reader.cells[header.rating])) else fail Malformed {}
    if reader.has_doubled_quote { piece.escaped.push(piece.rows.size) }
    piece.rows.push(Row { id, name, text: reader.cells[header.text], number: reader.rows, rating })
  }

  piece.passed = reader.rows
  piece
}

fn trimmed(input: [u8], span: Span) -> Span {
  rest = input[span.start..span.end].trim_start()
  start = span.end - rest.size
  Span { start, end: start + rest.trim_end().size }
}

fn read_rating(written: Str) -> Rating? {
  if written.size == 1 and written[0].is_digit() {
    return Rating.of(Stars.units(100 * Int(written[0] - '0')))
  }

  Rating.of(try Stars.read(written.trim()))
}

// Names that have the same `person_key` have the same hash.
fn person_hash(name: Str) -> u32 {
  if name.is_ascii() {
    hash_of(name, byte => if ignored_ascii.has(byte) { ' ' } else { byte.lower_ascii() })
  } else {
    hash_of(person_key(name), byte => byte)
  }
}

const ignored_ascii = ascii_set_where(byte => is_ignored_in_name(Char(byte)))

// Leaves out the bytes that fold to a space or a control character.
inline fn hash_of(bytes: [u8], fold: fn(u8) -> u8) -> u32 {
  var hash: u64 = 1
  for byte in bytes {
    folded = fold(byte)
    if folded > ' ' { hash = numbering.mix(hash, folded) }
  }

  u32(hash >> 32)
}

fn is_same_person(a: Str, b: Str) -> Bool { a == b or person_key(a) == person_key(b) }

// Reads one row at a time, with the library's reader.
pub fn parse(input: [u8]) -> List<Review> {
  var (header, reader) = read_header(input)
  var reviews = List<Review>(), id_lines = Map<Text, Size>(), reviewers = Map<Text, Size>()
  while reader.next() {
    line = reader.line
    id: Text = if reader.get("id") is some(cell) { cell.trim() } else { "{reader.row_number}" }
    if id.is_empty() { fail Problem.blank_id(line) }
    if id_lines.get(id) is some(first_line) { fail Problem.repeated_id(line, first_line) }
    id_lines[id] = line

    stars = Stars.read(reader.row[header.rating].trim()) else fail Problem.bad_rating(line)
    rating = Rating.of(stars) else fail Problem.bad_rating(line)
    name = reader.row[header.name]
    reviewer = reviewers.get_or_insert(person_key(name), reviewers.size)
    reviews.push(Review { id, name, reviewer, rating, text: reader.row[header.text] })
  }

  reviews
}

fn person_key(name: Str) -> Text {
  unicode.name_key(unicode.split_where(name, is_ignored_in_name).join(""))
}

// People vary the spaces and punctuation in their names, and paste invisible characters with them.
fn is_ignored_in_name(c: Char) -> Bool {
  c.is_space() or unicode.category(c).label.starts_with("P") or unicode.is_default_ignorable(c)
}
