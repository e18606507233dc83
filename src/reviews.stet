// Reads reviews from CSV, and tells praise from complaints.
import csv
import unicode

pub type Side = praise | complaint

pub type Stars = Decimal(2)
pub type Rating = Stars where 1 <= it <= 5

pub data Review {
  id: Text,
  name: Text,      // The reviewer's name, as it was written.
  reviewer: Size,  // Reviews by the same person have the same number.
  rating: Rating,
  text: Text,
}

// Returns none for a review in the middle, which usually mixes praise with complaints.
pub fn Review.side(self) -> Side? {
  if @rating >= 4 { :praise } else if @rating <= 2 { :complaint } else { none }
}

pub type Problem =
  | not_utf8
  | missing_column(name: Text)
  | bad_rating(line: Size)
  | blank_id(line: Size)
  | repeated_id(line: Size, first_line: Size)

pub Problem is Shown {
  fn text(self) -> Text {
    match self {
      :not_utf8 => "the reviews aren't UTF-8 text"
      :missing_column(name) => "the first row has no column called \"{name}\""
      :bad_rating(line) => "line {line}: the rating must be from 1 to 5, such as 4 or 4.5"
      :blank_id(line) => "line {line}: the id is blank"
      :repeated_id(line, first_line) => "line {line}: the id is already used on line {first_line}"
    }
  }
}

fn find_column(reader: csv.Reader, name: Str) -> Size {
  reader.names.find_where(heading => heading == name) else fail Problem.missing_column(name)
}

pub fn parse(input: [u8]) -> List<Review> {
  text = input.utf8() else fail Problem.not_utf8
  var reader = csv.named_reader(text, csv.guess_separator(text))
  reader.rename_columns(name => name.trim().lower_ascii())
  name_column = find_column(reader, "reviewer")
  rating_column = find_column(reader, "rating")
  text_column = find_column(reader, "text")

  var reviews = List<Review>(), id_lines = Map<Text, Size>(), reviewers = Map<Text, Size>()
  while reader.next() {
    line = reader.line
    id: Text = if reader.get("id") is some(cell) { cell.trim() } else { "{reader.row_number}" }
    if id.is_empty() { fail Problem.blank_id(line) }
    if id_lines.get(id) is some(first_line) { fail Problem.repeated_id(line, first_line) }
    id_lines[id] = line

    stars = Stars.read(reader.row[rating_column].trim()) else fail Problem.bad_rating(line)
    rating = Rating.of(stars) else fail Problem.bad_rating(line)
    name = reader.row[name_column]
    reviewer = reviewers.get_or_insert(person_key(name), reviewers.size)
    reviews.push(Review { id, name, reviewer, rating, text: reader.row[text_column] })
  }

  reviews
}

fn person_key(name: Str) -> Text { unicode.name_key(unicode.words(name).join(" ")) }
