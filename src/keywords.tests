import sim
import ./plain_keywords
import ./plain_sentences

// Returns each sentence's keywords, without repeats, and its number of words.
fn scanned(all: [Text], expected_bytes: Size) -> List<(List<Text>, Size)> {
  var text = "", spans = List<Span>(), word_counts = List<Size>()
  for sentence in all {
    spans.push(Span { start: text.size, end: text.size + sentence.size })
    text += sentence
  }

  var scanner = Scanner.new(expected_bytes)
  scanner.add(text, spans, edit word_counts)
  batch = scanner.finish()
  List.filled_by(all.size, at => {
    words = batch.words[batch.starts[at]..batch.starts[at + 1]]
    (words.map(word => "{batch.keyword(word)}"), word_counts[at])
  })
}

pub fn of(sentence: Str) -> List<Text> { scanned([sentence], sentence.size)[0].0 }

fn matches_plain_version(all: [Text], expected_bytes: Size) -> Bool {
  scanned(all, expected_bytes) == all.map(
    sentence => (Set.of(plain_keywords.of(sentence)).keys(), plain_sentences.word_count(sentence))
  )
}

test "no keyword is empty" (text: Text) { expect of(text).all(keyword => not keyword.is_empty()) }

test "any sentences have the plain version's keywords" (all: List<Text>, expected_bytes: u16) {
  expect matches_plain_version(all, expected_bytes)
}

const fragments = [
  "not",
  "No",
  "n't",
  "doesn’t",
  "but",
  "and",
  " because ",
  " that ",
  "which",
  " without ",
  "the",
  "leaks",
  "LEAKED",
  "tea",
  "s",
  "e",
  "ed",
  "ying",
  "ck",
  "lv",
  "dishwasher",
  "dishwashers",
  "16",
  "1.",
  ",5",
  "abcdefghijkl",
  "abcdefghijkm",
  "'",
  "'s",
  "É",
  "e\u{301}",
  "ß",
  "😍",
  "—",
  "…",
  "´",
  "ʼ",
  ",",
  ".",
  "(",
  "!",
  "-",
  "- or ",
  "- to ",
  "@",
  "[",
  "`",
  " ",
  " ",
  " ",
  " ",
  " ",
  " ",
  " ",
  " ",
  "\u{a0}",
  "\t",
  "\r",
  "\u{b}",
  "\u{1f}",
  "\u{0}",
]

test "so do sentences of negations, punctuation and long words" (size: u8, expected_bytes: u8) {
  choices = if size % 2 == 0 { fragments.filter(part => part.is_ascii()) } else { fragments.list() }
  all = List.filled_by(4, _ => List.filled_by(size % 64, _ => sim.one_of(choices)).join(""))
  expect matches_plain_version(all, expected_bytes)
}

test "stems are the plain version's, with every negation left out" (size: u8) {
  text = List.filled_by(size % 64, _ => sim.one_of(fragments)).join("")
  expect stems(text) == Set.of(plain_keywords.stems(text)).keys()
}

test "a word of any size is found at any place in the window" {
  for size in [1, 11, 12, 13, 14, 63, 64, 65, 200] {
    all = List.filled_by(2 * window, at => "{" ".repeat(at)}{"xyz".repeat(size)[..size]} hot")
    expect matches_plain_version(all, 1000)
  }
}
