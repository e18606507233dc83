// Matches a paragraph's quotation marks and brackets, so that no sentence ends between them.
import unicode
import ./prose { is_letter_or_digit }
import ./spans { Span }

// Some languages and keyboards turn quotation marks around, so their place in a word counts first.
pub table Enclosure | openers: Str   | closers: Str {
  parentheses       | "("            | ")"
  brackets          | "["            | "]"
  double_quotes     | "\"\u{ff02}“„" | "\"\u{ff02}”"
  single_quotes     | "'‘‚"          | "'’"
  guillemets        | "«"            | "»"
  single_guillemets | "‹"            | "›"
  corners           | "「『"         | "」』"
}

pub fn may_open(mark: Char) -> Bool { Enclosure.all.any(kind => kind.openers.chars.has(mark)) }

// What a mark's place in its word says of it.
type Place =
  | apostrophe
  | leading   // It opens, unless it's a closer with its space astray.
  | prefix    // It may open, or it may be part of its word, as in '90s and 'em.
  | trailing  // It closes, if anything is open.
  | suffix    // It may close, or it may be part of its word, as in 7" and kids'.
  | loose     // Only the mark's own shape can tell.

// Takes a word, the range of one of its marks, and where its first letter or digit is.
fn Enclosure.place(self, word: Str, mark: Span, first_letter: Int) -> Place {
  if self is :parentheses | :brackets { return :loose }
  (_, before) = unicode.split_suffix_where(word[..mark.start], is_letter_or_digit)
  (after, _) = unicode.split_prefix_where(word[mark.end..], is_letter_or_digit)
  if self is :single_quotes {
    if before != "" and after != "" { return :apostrophe }
    if may_precede_apostrophe(before.lower_ascii()) { return :suffix }
    if may_follow_apostrophe(after.lower_ascii()) { return :prefix }
  }

  match word[..mark.start].chars.next_back() {
    some('0'..='9' | '¼' | '½' | '¾') => :suffix
    _ if mark.start < first_letter < word.size or (before == "" and after != "") => :leading
    some(_) if after == "" => :trailing
    else => :loose
  }
}

fn may_precede_apostrophe(word: Str) -> Bool {
  word.ends_with("s") or word.ends_with("in") or word is "o" | "ol" | "lil" | "an"
}

fn may_follow_apostrophe(word: Str) -> Bool {
  word.bytes is ['0'..='9', '0', 's'] or word is "em" | "til" | "cause"
}

// The marks of one kind. Each is known by the start of its word.
data Marks {
  opened: List<Int> = [],
  doubted: List<Int> = [],  // What closed these may be part of a word, so they may end later.
  two_way: List<Int> = [],  // These were taken to open, though they could have closed.
}

// Returns where the Enclosure that the mark closes was opened, if it closes one.
fn Marks.note(edit self, kind: Enclosure, mark: Char, place: Place, start: Int) -> Int? {
  can_close = kind.closers.chars.has(mark)

  // The mark may be part of its word, as in 7", kids' and ’til.
  if place is :suffix | :prefix or (place is :leading and mark == '’') {
    // It closes what's open, though a later mark may be the real end, as in: "A 7" mug. Buy it."
    if @opened.pop() is some(opening) {
      @doubted.push(opening)
      return opening
    }

    // Nothing is open, but it may be that real end, as the last mark is in: "A 7" mug. Model 3"
    // It opens nothing, unless it can start a quotation and none is in doubt, as in: 'Cause I can.'
    if place is :suffix or mark == '’' or not @doubted.is_empty() { return @doubted.first() }
  }

  // The mark closes, like the last in "Titan", »Titan«, « Titan » and (really).
  if place is :trailing or (place is :loose and can_close) {
    if @opened.pop() is some(opening) { return opening }

    // With nothing open, it's the real end of one in doubt, as the last is in: "A 7" mug. Buy it."
    if @doubted.first() is some(opening) {
      @doubted.pop()
      return opening
    }
  }

  // The mark opens, like the first in "Titan" and (really). If nothing closes it, it may have been
  // a closer with its space astray, as the last is in: It says "Buy it. It never leaks "and lies.
  if place is :leading or kind.openers.chars.has(mark) {
    @opened.push(start)
    if can_close { @two_way.push(start) }
  }

  none
}

pub type Tracker { by_kind: List<Marks> = [] }

pub fn Tracker.new() -> Tracker { Tracker {} }

// Where the earliest Enclosure that a word may close was opened, and the earliest quotation that it
// clearly closes. If there's none, that's the word's own start.
pub data Closed { possibly: Int, clearly: Int }

// Takes the paragraph's words in order. Those that have no mark can be left out.
pub fn Tracker.note(edit self, word: Str, start: Int) -> Closed {
  var closed = Closed { possibly: start, clearly: start }
  first_letter = unicode.split_prefix_where(word, c => not is_letter_or_digit(c)).0.size
  eyes = face_start(word)
  for (at, mark) in unicode.char_indices(word) {
    if is_letter_or_digit(mark) or mark is '.' | ',' or (mark == '(' and at > eyes) { continue }
    kind = Enclosure.all.first_where(
      each => each.openers.chars.has(mark) or each.closers.chars.has(mark)
    ) else continue
    place = kind.place(word, Span { start: at, end: at + mark.utf8_size() }, first_letter)
    if place is :apostrophe { continue }
    @by_kind.grow_to(Enclosure.all.size, Marks {})
    opening = @by_kind[Int(kind)].note(kind, mark, place, start) else continue
    closed.possibly = min(closed.possibly, opening)
    if place is :trailing | :loose and kind is not :parentheses | :brackets {
      closed.clearly = min(closed.clearly, opening)
    }
  }

  closed
}

const eye_marks = ascii_set(":;=")

// Returns where a lone face such as ":(" or ":-(" could start, or else the word's size. There's
// none in "flaws:(" or ":(it".
fn face_start(word: Str) -> Int {
  (text, marks) = unicode.split_suffix_where(word, c => not is_letter_or_digit(c))
  at = marks.find_in(eye_marks) else return word.size
  if at == 0 and not text.is_empty() { word.size } else { text.size + at }
}

// If a mark is still open at the paragraph's end, one that was taken to open may have closed it:
// the next, or the last that's still open itself. Returns the stretch that's in doubt for each such
// kind, from one word's start to another's.
pub fn Tracker.unsettled(self) -> List<Span> {
  @by_kind.filter_map(marks => {
    opening = try marks.opened.first()
    start = min(opening, marks.doubted.min() else opening)
    next = try marks.two_way.first_where(at => at > start)
    still_open = Set.of(marks.opened)
    Span { start, end: max(next, marks.two_way.last_where(at => still_open.has(at)) else next) }
  })
}
