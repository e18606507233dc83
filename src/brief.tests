fn keywords_in(list: Str) -> List<List<Text>> { terms(list).map(term => term.keywords) }

expect keywords_in("hot,the CUP holders , waste of money")
  == [["hot"], ["cup", "holder"], ["wast", "monei"]]

test "negations are ignored in a term" {
  expect keywords_in(each("no leaks", "doesn’t leak", "never leaked", "no-leak")) == [["leak"]]
}

test "a term that's empty is refused" {
  expect terms(each("", " \u{a0}", "hot,", ",hot", "hot, ,warm")) fails BadTerm.empty
}

test "so is one with no keyword" {
  written = each("not the", "no", "isn't", "and", "that", "?!", "😍")
  expect terms("hot, {written} ") fails BadTerm.no_keyword(_)
}

test "a word whose stem is \"not\" is a keyword all the same" {
  expect keywords_in("notes") == [["not"]]
}
