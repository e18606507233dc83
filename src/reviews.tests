const header = "id,reviewer,rating,text\n"

test "columns are found by name, whatever their order, case or separator" {
  input = "\u{feff}Text,Date, Rating ,Reviewer,ID\r\nHot.,May,4.5,Ann,r1\r\n"
  expect parse(input.replace(",", each(",", ";", "\t")))
    == [Review { id: "r1", name: "Ann", reviewer: 0, rating: 4.5, text: "Hot." }]
}

test "a review's text is kept exactly" {
  expect parse("{header}1,Ann,5,\" A \"\"hot\"\", café.\r\nYes \"")[0].text
    == " A \"hot\", café.\r\nYes "
}

test "without an id column, a review is known by its row in a spreadsheet" {
  reviews = parse("reviewer,rating,text\nAnn,5,\"Two\nlines\"\nBo,1,Bad\n")
  expect reviews.map(review => review.id) == ["2", "3"]
}

test "one person has one number, however the name is typed" {
  names = ["Zoë Lee", "Bo", " ZOE\u{308}  lee ", "", " ", "Zoe Lee"]
  reviews = parse("reviewer,rating,text\n" + names.map(name => "{name},5,Hot.").join("\n"))
  expect reviews.map(review => review.reviewer) == [0, 1, 0, 2, 2, 3]
}

test "four stars or more is praise, and two or fewer is a complaint" {
  rows = ["1", "2.0", "2.5", "3", "3.99", "4", "5"].map(stars => "{stars},Ann,{stars},Hot.")
  expect parse(header + rows.join("\n")).map(review => review.side())
    == [:complaint, :complaint, none, none, none, :praise, :praise]
}

test "a rating that isn't from 1 to 5 is refused" {
  stars = each("", "0", "0.99", "5.01", "-4", "five", "1e99")
  expect parse("{header}1,Ann,{stars},Hot.") fails Problem.bad_rating(2)
}

test "an id has to cite just one review" {
  expect parse("{header}a,Ann,5,Hot.\nb,Bo,5,Hot.\n a,Cy,1,Cold.") fails Problem.repeated_id(4, 2)
  expect parse("{header} ,Ann,5,Hot.") fails Problem.blank_id(2)
}

expect parse("id,reviewer,text\n") fails Problem.missing_column("rating")
expect parse("") fails Problem.missing_column("reviewer")
expect parse([0xff]) fails Problem.not_utf8
