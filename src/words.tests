import unicode
import ./plain_sentences

expect count(" It's well-made,\u{a0}and\nlight - yes. ") == 6

test "the count is the library's" (text: Text) {
  expect count(text) == plain_sentences.word_count(text)
}

test "it is for runs of each kind of space, and of characters that only look like one" {
  gap = each(" ", "\t", "\u{b}", "\r\n", "\u{85}", "\u{2003}", "\u{3000}", "\u{1f}", "\u{200b}")
  text = "{gap}a{gap}{gap}é{gap}"
  expect count(text) == plain_sentences.word_count(text)
}

test "a text's wording is its words, with one space between them" (text: Text) {
  expect wording(text) == unicode.words(text).join(" ")
  expect wording(" {text}\u{a0}\r\n{text}\t") == unicode.words("{text} {text}").join(" ")
}
