import random
import ./plain
import ./reviews { Reviews }
import ./samples { reviews_of }

fn is_found(sentence: Str, list: Str) -> Bool {
  written = reviews_of([(0, 5, sentence)])
  find(corpus.of(written, 1), [brief.terms(list)], 1) == [[0]]
}

test "a term's keywords may be in any order or form, and negated or not" {
  expect is_found("It never LEAKED.", "leak")
  expect is_found("It leaks.", "no leaks")
  expect is_found("A holder for my cup.", "cup holder")
  expect is_found("The cup’s fine, but no holder fits.", "the cup holders")
  expect is_found("Still warm.", "hot, warm")
}

test "part of a word or of a term isn't enough" {
  expect not is_found("Good for hotel rooms.", "hot")
  expect not is_found("My favorite cup.", "cup holder")
  expect not is_found("My favorite cup, and no lid.", "cup holder, lid seal")
  expect not is_found("My favorite cup. Not my holder.", "cup holder")
}

test "a bare negation doesn't mention a word whose stem is \"not\"" {
  expect not is_found(each("No, it leaks.", "It is not.", "It doesn't leak."), "note")
  expect is_found(each("It came with a note.", "No notes.", "No, as I noted."), "note")
}

test "the mentions are the plain version's, in any number of parts" (seed: u64, count: u8) {
  var rng = random.new(seed)
  groups = List.filled_by(rng.below(4), _ => brief.terms(samples.random_terms(edit rng)))
  written = Reviews.of(samples.random_reviews(seed, count % 20))
  all = corpus.of(written, 1)
  expect find(all, groups, 1 + rng.below(5)) == groups.map(terms => {
    samples.every_sentence(all.vectors)
      .filter(sentence => plain.mentions(all.excerpts[sentence].text(written), terms))
  })
}

test "a reviewer counts once among a side's authors" {
  written = reviews_of([(0, 5, "Hot. Very hot."), (0, 4, "Hot!"), (0, 1, "Cold."), (1, 5, "Warm.")])
  all = corpus.of(written, 1)
  expect Side.all.map(side => count_authors(all, [0, 1, 2, 3, 4], side)) == [2, 1]
  expect Side.all.map(side => count_authors(all, [0, 2], side)) == [1, 0]
}
