import sim
import ./enclosures { Enclosure }
import ./plain_sentences
import ./words

// Every test here also checks that the plain version agrees.
fn texts(text: Str) -> List<Str> {
  spans = split(text).sentences
  if spans != plain_sentences.split(text) { panic("the plain version splits it differently") }
  spans.map(span => text[span.start..span.end])
}

expect texts("").is_empty() and texts(" \n ... !!! 👍").is_empty()
expect texts(" Hot.  Really?!\nYes! No end ") == ["Hot.", "Really?!", "Yes!", "No end"]
expect texts("love it. works well.") == ["love it.", "works well."]
expect texts("Très bon.\u{a0}Ça va.") == ["Très bon.", "Ça va."]
expect texts("It holds 16 oz. That's plenty.") == ["It holds 16 oz.", "That's plenty."]
expect texts("I give it a 5. So do I. Buy it.") == ["I give it a 5.", "So do I.", "Buy it."]
expect texts("Hmm... It broke.") == ["Hmm... It broke."]
expect texts("It holds 16 oz. So I bought it.") == ["It holds 16 oz.", "So I bought it."]

expect texts("Stays hot . Lid leaks . . . It broke") == ["Stays hot .", "Lid leaks . . . It broke"]

expect texts("It fell 3x. Mine didn’t. Yours won't. Buy it.").size == 4
expect texts("IT LEAKS. AVOID IT!") == ["IT LEAKS.", "AVOID IT!"]
expect texts(`She said "wow." Then it broke.`) == [`She said "wow."`, "Then it broke."]
expect texts("Love it! 😍 Stays hot. 👍") == ["Love it!", "😍 Stays hot."]

test "punctuation inside a sentence doesn't cut it" {
  sentence = each(
    "Dr. Lee and Mrs. Park like it.",
    "It cost $4.50 at example.com today.",
    "The 16 oz. cup and the 20oz. cup are 7 in. tall.",
    "It's my No. 1 mug since Jan. 5.",
    "It beats others, e.g. Acme's.",
    "I gave one to J. K. Smith of the U.S. Army.",
    "I fill it at 6 a.m. and it's hot at noon.",
    "It was good... until it broke… twice.",
    "I said \"wow!\" and bought two.",
    "They said “It's fine. Keep it.” and hung up.",
    "They said 'It's fine. Keep it' and hung up.",
    "The lid (I tried two. Both failed) leaks.",
    "It keeps the press. steady all day.",
    "Bought from Yahoo! in March.",
    "The 16 oz. Yeti was a gift from Sgt. Jones.",
    "I love it... NOT.",
    "It's the best I've had... I mean worst.",
    "\"Wow!\" I said to her.",
    "< A minute to heat.",
    "❤️ Yeti forever.",
    "I would not\n- ever - buy another.",
    "I give it a\n1.",
    "I gave it to\r\nJohn and he gave it a\n5.",
    "THIS IS A GREAT MUG... IF YOU LIKE COLD COFFEE.",
    "This is the best mug . . . if you like cold coffee.",
    "Great mug for coffee! - unless you tip it over.",
    "The ad says:\"Best mug ever. Never leaks a drop. Buy one\" but mine leaks.",
    "The lid (I tried two (red) ones. Both failed) leaks.",
    "I have two complaints: 1. The lid leaks 2. The paint chips.",
    "The 16-oz. Yeti was a gift from my boss—Dr. Lee.",
  )
  expect texts("First. {sentence} Last.") == ["First.", sentence, "Last."]
}

test "a mark that's never closed doesn't join sentences" {
  expect texts("Sad :( It broke. Avoid.") == ["Sad :( It broke.", "Avoid."]
  expect texts("Sad :( It broke. Avoid it (really).") == ["Sad :( It broke.", "Avoid it (really)."]
  expect texts(`A "mug" it isn't. It leaks. A "cup" it is.`).size == 3
  expect texts(`It's 7" tall. It's 3" wide.`) == [`It's 7" tall.`, `It's 3" wide.`]
}

test "a lone face changes no sentence's end, whatever follows it" {
  face = each(":(", ":-(", ":((", ":(,", "😢:(", ";(", "=(", ":’(")
  later =
    each("Happy now :)", "Happy now :-)", "See point b) too.", "It's fine (really).", "Sad :(")
  for sentence in ["It broke {face} I wrote.", "It broke (I wrote {face} Twice. No reply) today."] {
    expect texts("{sentence} They sent another. {later}") == [sentence, "They sent another.", later]
  }
}

expect texts("It has flaws:(It leaks. It dents) and :(it rusts. It chips) too.").size == 1

test "blank lines and the items of a list start sentences" {
  expect texts("Great mug\r\n\r\nbad lid") == ["Great mug", "bad lid"]
  expect texts("Pros:\n- stays hot\n• Light") == ["Pros:", "stays hot", "Light"]
  expect texts("1. Stays hot\n2) Light") == ["Stays hot", "Light"]
  expect texts("1.) Stays hot\n2.) Light") == ["Stays hot", "Light"]
  expect texts("Pros: 1. Stays hot. 2. Light.") == ["Pros: 1. Stays hot.", "Light."]
}

table Piece   | text: Str {
  lower       | "hot"
  upper       | "Été"
  title       | "Dr."
  period      | "."
  exclamation | "!"
  opening     | "("
  closing     | ")"
  quote       | "\""
  bullet      | "\n- "
  emoji       | "😍"
  space       | " "
  line_break  | "\n"
}

test "sentences are in order, cut only at spaces, and lose no letter" (pieces: List<Piece>) {
  text = pieces.map(piece => piece.text).join("")
  var done = 0
  for span in split(text).sentences {
    expect done <= span.start < span.end
    expect span.start == 0 or text[span.start - 1].is_space()
    expect span.end == text.size or text[span.end].is_space()
    expect not text[done..span.start].chars.any(unicode.is_letter)
    done = span.end
  }

  expect not text[done..].chars.any(unicode.is_letter)
}

test "any text can be split" (text: Text) {
  expect texts(text).sum(sentence => words.count(sentence)) <= words.count(text)
}

const fragments = [
  "Stays hot",
  "it leaks",
  "The",
  " AND ",
  "I",
  "J",
  "U.S",
  "16oz",
  "7",
  "Approx",
  "e.g",
  "x-in",
  "dishwashers",
  "don't",
  "'",
  "’",
  "‘",
  "\"",
  "“",
  "”",
  "„",
  "«",
  "»",
  "rockin",
  ":",
  "90s",
  "(",
  ")",
  "[",
  "]",
  ". ",
  ". It",
  ".",
  "...",
  "…",
  "! A",
  "?",
  " ",
  " ",
  " ",
  "\u{a0}",
  "\t",
  "\u{b}",
  "\u{1f}",
  "\n",
  "\r\n\n",
  "\n- ",
  "\n•",
  "\n1. ",
  "\n2) ",
  "\n2.) ",
  " 2. ",
  " 1) ",
  " #3. ",
  "3).",
  "é",
  "😍",
  "@",
  "_",
]

test "awkward punctuation is split as the plain version splits it" (size: u8) {
  for _ in 0..10 {
    text = List.filled_by(size % 40, _ => sim.one_of(fragments)).join("")
    expect split(text).sentences == plain_sentences.split(text)
    expect split(text).list_numbers == plain_sentences.list_numbers(text)
  }
}

test "no abbreviation takes the shortcut" {
  for name in leading_abbreviations.union(trailing_abbreviations) {
    expect texts("It was the {name}. Yeti. And the {name.upper_ascii()}. Yeti.").size == 2
  }
}

// The tests from here on build a sentence, so they know where it ends without asking a splitter.
fn stays_whole(sentence: Str) -> Bool {
  texts("First one. {sentence} Last one.").any(found => found.contains(sentence))
}

type Style = ordinary | shouted | title_case | stressed

// With `:stressed`, just the word `stress` is in capitals.
fn Style.write(self, sentence: Str, stress: Str) -> Text {
  sentence.words()
    .map(word => match self {
      :shouted => word.upper_ascii()
      :title_case => word[..1].upper_ascii() + word[1..]
      :stressed if word == stress and word.size > 1 => word.upper_ascii()
      else => "{word}"
    })
    .join(" ")
}

test "a sentence stays whole, however its author uses capitals" {
  style = each(Style.all)
  pause = each("mug...", "mug…", "\"wow!\"", "(really!)", "oz.", "a.m.", "Inc.")
  for word in sentence_openers {
    expect stays_whole(style.write("Mine is one great {pause} {word} cold coffee pleases.", word))
  }
}

const loose_marks = [" ", " ", ".", "...", "…", "!", "?", "-", "—", ",", "&", "😍"]

test "no marks between a capitalized start and a word in lower case cut a sentence" (size: u8) {
  marks = List.filled_by(size % 12, _ => sim.one_of(loose_marks)).join("")
  expect stays_whole("{sim.one_of(["", "😍 "])}Great mug{marks} unless it tips.")
}

test "an ellipsis leaves a sentence open, however it's typed" {
  dots = each("…", "..", "...", "....", ". .", ". . .", ".\u{a0}.\u{a0}.", ". . . .")
  expect stays_whole("the best mug{each("", " ", "! ")}{dots} {each("NOT", "not", "5 times")}.")
}

const ellipses = ["…", "..", "...", "....", ". .", ". . .", ".\u{a0}.", ".\n.", "….", "… ."]

test "no word after an ellipsis starts a sentence, with or without a closer between" {
  dots = each("", " ", "! ") + each(ellipses)
  for closer in ["", ")", "]", "\"", "”", "'", "’", "»", "”)", " )"] {
    for word in ["If", "It", "The", "I", "Yeti", "2", "(If", "😍 If"] {
      expect stays_whole("A great mug{dots}{closer} {word} you like cold coffee.")
    }
  }
}

test "the end of the review, a blank line or a list's next item ends a sentence at an ellipsis" {
  sentence = "A great mug{each(ellipses)}{each("", ")")}"
  expect texts("{sentence} ") == [sentence]
  for (first, next) in [("", "\n\n"), ("", "\r\n \r\n"), ("- ", "\n- "), ("1. ", "\n2. ")] {
    expect texts("{first}{sentence}{next}It leaks.") == [sentence, "It leaks."]
  }
}

test "in a line of any punctuation, only the last sentence can end at an ellipsis" (size: u8) {
  choices = fragments.filter(part => not part.has('\n')) + ["... The mug is ", " . It is "]
  text = List.filled_by(size % 40, _ => sim.one_of(choices)).join("")
  for span in split(text).sentences.filter(each => not unicode.words(text[each.end..]).is_empty()) {
    unclosed = unicode.trim_where(text[span.start..span.end], c => ")]\"”'’".chars.has(c))
    unspaced = unicode.words(unclosed).join("")
    expect not ["..", "…", "…."].any(dots => unspaced.ends_with(dots))
  }
}

// Nests these kinds, each around several sentences and perhaps a mark that looks like its closer.
fn any_enclosed(kinds: [Enclosure]) -> Text {
  kind = kinds.first() else return "one"
  opener = sim.one_of(kind.openers.char_list())
  closer = sim.one_of(kind.closers.char_list())

  // Between two letters, a single quote is an apostrophe.
  outside = [" ", ":", "—", ", ", ""].filter(gap => gap != "" or kind != :single_quotes)
  inside = sim.one_of(["", " "])
  lookalike = match kind {
    :double_quotes => "7{closer}"
    :single_quotes => "kids{closer}"
    else => "it's"
  }

  words = "Buy it. The {sim.one_of(["red", lookalike])} {any_enclosed(kinds[1..])} wins. Try it"
  "ad{sim.one_of(outside)}{opener}{inside}{words}{inside}{closer}{sim.one_of(outside)}lie"
}

test "quotes and brackets keep a sentence whole, however they're spaced or nested" (
  kinds: List<Enclosure>,
) {
  // Spaced like this, a quote inside one of its own kind can't be told from the end of that.
  var used = List<Enclosure>()
  for kind in kinds.first_items(5) {
    if kind is :parentheses | :brackets or not used.has(kind) { used.push(kind) }
  }

  sentence = "The {any_enclosed(used)} failed."
  expect texts("First one. {sentence} Last one.") == ["First one.", sentence, "Last one."]
}

// Each is an opening mark and its closing one, as some language or keyboard writes them.
const quotation_marks = [
  ("\"", "\""),
  ("“", "”"),
  ("“", "“"),
  ("”", "”"),
  ("„", "“"),
  ("„", "”"),
  ("\u{ff02}", "\u{ff02}"),
  ("'", "'"),
  ("‘", "’"),
  ("‘", "‘"),
  ("‚", "‘"),
  ("«", "»"),
  ("»", "«"),
  ("« ", " »"),
  ("‹", "›"),
  ("「", "」"),
  ("『", "』"),
]

// Some of these have a mark that could be taken to open or close a quotation.
const awkward_words = [
  "red", "isn't", "7\"", "½\"", "kids'", "kids’", "rockin'", "cup o' joe", "'90s",
]

// Returns a quotation of several sentences. It may hold others, often in the same marks.
fn any_quotation(marks: (Str, Str), depth: Int, words: [Str]) -> Text {
  sentences = List.filled_by(1 + Sim.below(3), _ => {
    inner = if Sim.below(2) == 0 { marks } else { sim.one_of(quotation_marks) }
    word: Text = if depth > 0 and Sim.below(2) == 0 {
      any_quotation(inner, depth - 1, words)
    } else {
      sim.one_of(words)
    }

    "Our {word} mug wins"
  })

  "{marks.0}{sentences.join(". ")}{sim.one_of([".", "!", ""])}{marks.1}"
}

test "no sentence is cut from inside quotation marks, whatever they hold" (depth: u8) {
  quotation = any_quotation(sim.one_of(quotation_marks), depth % 4, awkward_words)
  sentence = "The ad says {quotation} and that is a lie."
  expect texts("First one. {sentence} Last one.") == ["First one.", sentence, "Last one."]
}

test "the sentences between separate quotations stand alone" (count: u8) {
  usual = sim.one_of(quotation_marks)
  var sentences = List<Text>()
  for _ in 0..2 + count % 4 {
    marks = if Sim.below(4) > 0 { usual } else { sim.one_of(quotation_marks) }
    name = "{marks.0}{sim.one_of(["Forest", "Model 7", "Kids", "Captain", "$5 deal"])}{marks.1}"
    quotation = sim.one_of([name, any_quotation(marks, 1, ["red"])])
    sentences.extend(["I chose the {quotation} one.", "It keeps coffee hot."])
  }

  expect texts(sentences.join(" ")) == sentences.map(each => each[..])
}

expect texts("It says 'Our kids' mug wins. Our '90s mug wins.' and lies.").size == 1
expect texts(`It says "A 7" mug. Buy it." and lies.`).size == 1
expect texts(`It says "A 7" mug. Model 3" and lies.`).size == 1
expect texts("It says 'Cause I can. Buy it.' and lies.").size == 1
expect texts(`It says "Buy it. It never leaks "and lies.`).size == 1
expect texts("\"Stays hot. ”16oz mug. it leaks.").size == 1

test "a mark that's never closed reaches no further than the next quotation" {
  mark = each("\"", "'")
  later =
    ["The 'Ocean' one.", "It keeps hot.", "The 'Sky' one."].map(each => each.replace("'", mark))
  expect texts("Love {mark}em. {later.join(" ")}")
    == ["Love {mark}em. {later[0]}", later[1], later[2]]
}

expect texts(`It says "Our "Titan" wins. It never leaks. Buy it "and lies.`).size == 1

test "a list inside quotation marks isn't cut from them" {
  (opener, closer) = each(quotation_marks)
  (first, second) = each(("-", "-"), ("1.", "2."))
  sentence =
    "The ad says {opener}Buy it.\n{first} It never leaks.\n{second} It's light.{closer} and lies."
  expect texts("{sentence}\n\n- It leaks\n- It dents") == [sentence, "It leaks", "It dents"]
}

test "marks in a list's items, or in two paragraphs, join nothing unless they clearly match" {
  expect texts("- A '90s look\n- Fits kids' hands\n- A \"tall mug\n- It's 7\" tall").size == 4
  expect texts("It says \"Buy it.\n\n- It leaks.\n- It dents.\"").size == 3
}

test "no sentence ends with the number of a list's next item, however it's laid out" (size: u8) {
  var text: Text = sim.one_of(["", "Cons:", "Cons: ", "Some cons. ", "Cons:\n"]), number = 1
  (before, after) = sim.one_of([("", "."), ("", ")"), ("", ".)"), ("#", "."), ("(", ")")])
  for item in 0..2 + size % 12 {
    text += "{before}{number}{after} The lid leaks{sim.one_of([" ", ", ", ". ", "\n", "\n\n"])}"
    number += if item > 0 and Sim.below(4) == 0 { 2 } else { 1 }
  }

  for sentence in texts(text).filter(each => each.chars.any(unicode.is_letter)) {
    expect unicode.trim_where(sentence, c => not is_letter_or_digit(c)).bytes.last()
      is not some('0'..='9')
  }
}

test "an abbreviation or an initial leaves a sentence open, whatever it's joined to" {
  before = each("", "16-", "1/2-", "hot/", "boss—", "mug,", "mug...", "fl.", "Mr./", "😍")
  for name in leading_abbreviations.union(trailing_abbreviations).keys() + ["J", "É", "U.S"] {
    expect stays_whole("It was the {before}{name}. Yeti that won.")
  }

  for unit in trailing_abbreviations {
    expect stays_whole("It was the {before}12.5{unit}. Yeti that won.")
  }
}
