// Reads what a copywriter asks for: the topics to quote, and the terms to keep out.
import unicode
import ./keywords

// A sentence mentions a term if it has every one of these keywords.
pub data Term { keywords: List<Text> } where keywords.size > 0

pub type BadTerm = empty | no_keyword(written: Text)

pub BadTerm is Shown {
  fn text(self) -> Text {
    match self {
      :empty => "a term is empty"
      :no_keyword(written) => "the term \"{written}\" has no keyword"
    }
  }
}

// Reads terms that are separated by commas.
pub fn terms(list: Str) -> List<Term> {
  var found = List<Term>()
  for written in list.split(',') {
    if written.is_blank() { fail BadTerm.empty }
    stems = keywords.stems(written)
    if stems.is_empty() { fail BadTerm.no_keyword(unicode.trim(written)) }
    found.push(Term { keywords: stems })
  }

  found
}

// A sentence mentions a topic if it mentions any of its terms.
pub data Topic { name: Text, terms: List<Term> }

pub type Problem =
  | no_topic
  | no_colon(line: Size)
  | blank_name(line: Size)
  | repeated_name(line: Size, first_line: Size)
  | bad_term(line: Size, reason: BadTerm)

pub Problem is Shown {
  fn text(self) -> Text {
    match self {
      :no_topic => "the file has no topic"
      :no_colon(line) => "line {line}: expected a name, a colon and terms"
      :blank_name(line) => "line {line}: the name is blank"
      :repeated_name(line, first_line) =>
        "line {line}: the name is already used on line {first_line}"
      :bad_term(line, reason) => "line {line}: {reason}"
    }
  }
}

// Reads a file with a line such as "Car: cup holder, console" for each topic.
pub fn topics(file: Str) -> List<Topic> {
  claim if succeeds { result.size > 0 }

  var found = List<Topic>(), name_lines = Map<Text, Size>()
  unified = file.replace("\r\n", "\n").replace("\r", "\n")
  for at, written in unified.lines() {
    if written.is_blank() { continue }
    line = at + 1
    (name, some(list)) = written.cut(':') else fail Problem.no_colon(line)
    if name.is_blank() { fail Problem.blank_name(line) }
    first_line = name_lines.get_or_insert(unicode.name_key(name), line)
    if first_line != line { fail Problem.repeated_name(line, first_line) }
    its_terms = terms(list) catch reason { fail Problem.bad_term(line, reason) }
    found.push(Topic { name: unicode.trim(name), terms: its_terms })
  }

  if found.is_empty() { fail Problem.no_topic }
  found
}
