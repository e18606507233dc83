fn keywords_in(list: Str) -> List<List<Text>> { terms(list).map(term => term.keywords) }

expect keywords_in("hot,the CUP holders , waste of money")
  == [["hot"], ["cup", "holder"], ["wast", "monei"]]

test "negations are ignored in a term" {
  expect keywords_in(each("no leaks", "doesn’t leak", "never leaked", "no-leak")) == [["leak"]]
}

test "a term that's empty is refused" {
  expect terms(each("", " \u{a0}", "hot,", ",hot", "hot, ,warm")) fails BadTerm.empty
}

test "so is one with no keyword" {
  written = each("not the", "no", "isn't", "and", "that", "?!", "😍")
  expect terms("hot, {written} ") fails BadTerm.no_keyword(_)
}

test "a word whose stem is \"not\" is a keyword all the same" {
  expect keywords_in("notes") == [["not"]]
}

test "topics keep their order, in a file with a byte order mark and Windows line ends" {
  expect topics(
    "\u{feff}  Heat :hot\r\n \t\r\nMy Car\u{a0}: the cup holders ,console{each("", "\r\n")}"
  )
    == [
      Topic { name: "Heat", terms: terms("hot") },
      Topic { name: "My Car", terms: terms("cup holder, console") },
    ]
}

test "a name ends at the first colon, and may have commas or no keyword" {
  expect topics("This, that: 6:30") == [Topic { name: "This, that", terms: terms("6 30") }]
}

test "a file with no topic is refused" {
  expect topics(each("", "\u{feff}", "\u{feff}\r\n \n")) fails Problem.no_topic
}

test "a bad line is refused with its number, which counts blank lines" {
  (line, message) = each(
    ("hot, warm", "expected a name, a colon and terms"),
    (" \u{a0}: hot", "the name is blank"),
    (" CAFE\u{301} : tea", "the name is already used on line 2"),
    ("Heat:", "a term is empty"),
    ("Heat: hot,", "a term is empty"),
    ("Heat: hot, not the", "the term \"not the\" has no keyword"),
  )
  outcome = "{topics("\nCafé: coffee\r\n\r\n{line}\nCar").size}" catch e { "{e}" }
  expect outcome == "line 4: {message}"
}

table LineEnd | text: Str {
  unix        | "\n"
  windows     | "\r\n"
  bare        | "\r"
}

test "a file has the same topics and line numbers, however each line ends" (ends: List<LineEnd>) {
  file = List.filled_by(ends.size, at => "T{at}: hot{ends[at].text.repeat(2)}").join("")
  expect topics("{file}Last: hot").size == ends.size + 1
  expect topics("{file}no colon") fails Problem.no_colon(line) and line == 2 * ends.size + 1
}
