import sim

fn Reviews.list(self) -> List<Review> {
  List.filled_by(@count(), at => {
    Review {
      id: @id(at),
      name: @name(at),
      reviewer: @reviewers[at],
      rating: @rating(at),
      text: @text(at),
    }
  })
}

fn read_all(input: [u8], piece_size: Size = 7) -> List<Review> { read(input, piece_size).list() }

const header = "id,reviewer,rating,text\n"

test "columns are found by name, whatever their order, case or separator" {
  input = "\u{feff}Text,Date, Rating ,Reviewer,ID\r\nHot.,May,4.5,Ann,r1\r\n"
  expect read_all(input.replace(",", each(",", ";", "\t")))
    == [Review { id: "r1", name: "Ann", reviewer: 0, rating: 4.5, text: "Hot." }]
}

test "a review's text is kept exactly" {
  expect read_all("{header}1,Ann,5,\" A \"\"hot\"\", café.\r\nYes \"")[0].text
    == " A \"hot\", café.\r\nYes "
}

test "without an id column, a review is known by its row in a spreadsheet" {
  reviews = read_all("reviewer,rating,text\nAnn,5,\"Two\nlines\"\nBo,1,Bad\n")
  expect reviews.map(review => review.id) == ["2", "3"]
}

test "one person has one number, however the name is typed" {
  names = ["Zoë Lee", "Bo", " ZOE\u{308}  lee ", "", " ", "Zoe Lee"]
  reviews = read_all("reviewer,rating,text\n" + names.map(name => "{name},5,Hot.").join("\n"))
  expect reviews.map(review => review.reviewer) == [0, 1, 0, 2, 2, 3]
}

test "names that look the same are one person, in both readers" {
  name = each("Ann Lee", "Zoe\u{308} Lee", "").char_list()
  mark = each(
    "\u{ad}\u{200b}\u{200d}\u{200e}\u{202a}\u{2060}\u{2069}\u{fe0f}\u{feff}\u{e0001}".char_list()
  )
  var file = "reviewer,rating,text\n"
  for at in 0..=name.size + 1 {
    var typed = copy name
    if at <= name.size { typed.insert(at, mark) }
    file += "{typed.map(c => "{c}").join("")},5,Hot.\n"
  }

  expect (read_all(file) + parse(file)).all(review => review.reviewer == 0)
}

// Returns each name's reviewer, on which both readers have to agree.
fn reviewers_of(names: [Text]) -> List<Size> {
  rows = names.map(name => "\"{name.replace("\"", "\"\"")}\",5,Hot.\n")
  file = "reviewer,rating,text\n{rows.join("")}"
  reviews = read_all(file, 999)
  if reviews != parse(file) { panic("the readers disagree") }
  reviews.map(review => review.reviewer)
}

fn chars_in(category: Str) -> List<Char> {
  ranges = unicode.category_ranges(category) else panic("that's a category")
  var chars = List<Char>()
  for range in ranges.chunks(2) {
    for code in range[0]..=range[1] { chars.push(Char.of(u32(code)) else panic("no surrogates")) }
  }

  chars
}

test "no space or punctuation mark, anywhere in a name, makes a new reviewer" {
  (start, end) = each(("", "Tom B"), ("To", "m B"), ("Tom", "B"), ("Zoe", "\u{308}"), ("", ""))
  marks = chars_in("P") + chars_in("Z") + "\t\n\u{b}\u{c}\r\u{85}".char_list()
  names = marks.map(mark => "{start}{mark}{end}") + ["{start}{end}", " ({start}. {end}...) "]
  expect reviewers_of(names).all(reviewer => reviewer == 0)
}

test "a letter, a digit or a symbol still tells two names apart" {
  names = ["Tom B."] + "aé李12$+<=>^`|~€©😍".char_list().map(c => "Tom B.{c}")
  expect reviewers_of(names) == List.filled_by(names.size, at => at)
}

test "four stars or more is praise, and two or fewer is a complaint" {
  rows = ["1", "2.0", "2.5", "3", "3.99", "4", "5"].map(stars => "{stars},Ann,{stars},Hot.")
  expect read_all(header + rows.join("\n")).map(review => side_of(review.rating))
    == [:complaint, :complaint, none, none, none, :praise, :praise]
}

test "a rating that isn't from 1 to 5 is refused" {
  stars = each("", "0", "0.99", "5.01", "-4", "five", "1e99")
  expect read_all("{header}1,Ann,{stars},Hot.") fails Problem.bad_rating(2)
}

test "an id has to cite just one review" {
  expect read_all("{header}a,Ann,5,Hot.\nb,Bo,5,Hot.\n a,Cy,1,Cold.") fails Problem.repeated_id(
    4,
    2,
  )
  expect read_all("{header} ,Ann,5,Hot.") fails Problem.blank_id(2)
}

expect read_all("id,reviewer,text\n") fails Problem.missing_column("rating")
expect read_all("") fails Problem.missing_column("reviewer")
expect read_all([0xff]) fails Problem.not_utf8

const people = [
  "Ann",
  " ann",
  "A nn",
  "a\u{b}NN",
  "Zoë",
  "ZOE\u{308}",
  "\u{212a}im",
  "kim",
  "",
  "\"A \"\"B\"\"\"",
]

const ratings = ["1", "5", "\"4\"", " 2.5 "]
const texts = ["", "Hot.", "\"\"", "\"\"\"\"", "\"a,;\r\n\n\"\"é\"\" b\"", "\"\r\""]
const endings = ["\n", "\r\n", "\n\n", "\r\n\r\n"]

fn any_file(rows: Int) -> Text {
  separator = sim.one_of([",", ";", "\t", "|"])
  id_heading = sim.one_of(["id", "date"])
  var file = "{sim.one_of(["", "\u{feff}", "\n", "\u{feff}\r\n"])}reviewer,\"rating\",{id_heading},text".replace(
    ",",
    separator,
  )
  for row in 0..rows {
    id = sim.one_of(["{row}", " {row} ", "\" \"\"{row}\n\""])
    text = if Sim.below(4) == 0 {
      "\"{"long ".repeat(Sim.below(40))}\""
    } else {
      "{sim.one_of(texts)}"
    }

    file += "{sim.one_of(endings)}{sim.one_of(people)}{separator}{sim.one_of(ratings)}{separator}{id}{separator}{text}"
  }

  if Sim.below(2) == 0 { file += sim.one_of(endings) }
  file
}

test "a good file is read in pieces, just as the library reads it" (rows: u8, size: u8) {
  file = any_file(rows % 12)
  expect read_all(file, 1 + Int(size)) == parse(file)
  expect Sheet.of(file, read_header(file).0, 1 + Int(size)).rows.size == rows % 12
}

test "so is a damaged one, or it's refused for the same reason" (rows: u8, size: u8) {
  good = any_file(rows % 6)
  for _ in 0..20 {
    var file = copy good.bytes
    at = Sim.below(file.size + 1)
    file.replace_range(
      at,
      min(at + Sim.below(2), file.size),
      copy sim.one_of(["", "\"", "\r", "\n", ",", " ", "0", "\u{feff}"]).bytes,
    )
    expect ("{read_all(file, 1 + Int(size))}" catch e { "{e}" })
      == ("{parse(file)}" catch e { "{e}" })
  }
}
