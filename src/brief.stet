// Reads what a copywriter asks for: the topics to quote, and the terms to keep out.
import unicode
import ./keywords

// A sentence mentions a term if it has every one of these keywords.
pub data Term { keywords: List<Text> } where keywords.size > 0

pub type BadTerm = empty | no_keyword(written: Text)

pub BadTerm is Shown {
  fn text(self) -> Text {
    match self {
      :empty => "a term is empty"
      :no_keyword(written) => "the term \"{written}\" has no keyword"
    }
  }
}

// Reads terms that are separated by commas.
pub fn terms(list: Str) -> List<Term> {
  var found = List<Term>()
  for written in list.split(',') {
    if written.is_blank() { fail BadTerm.empty }
    stems = keywords.stems(written)
    if stems.is_empty() { fail BadTerm.no_keyword(unicode.trim(written)) }
    found.push(Term { keywords: stems })
  }

  found
}
