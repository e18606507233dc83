import ./samples { reviews_of }
import ./vectors

// These tests know a section by its position, so each has a topic of that number.
fn heading_at(position: Size) -> Heading { Heading { topic: position, side: :praise } }

fn offers_of(sections: [List<u32>]) -> List<Offer> {
  List.filled_by(sections.size, at => Offer { heading: heading_at(at), candidates: sections[at] })
}

// The sentences of each text are its side's candidates, in order.
fn chosen_from(praise: Str, complaints: Str, budget: Size, limit: vectors.Fraction = 0.3) -> Text {
  reviews = reviews_of([(0, 5, praise), (1, 1, complaints)])
  all = corpus.of(reviews, 1)
  sentences = samples.every_sentence(all.vectors)
  sides = [0, 1].map(review => sentences.filter(each => all.excerpts[each].review == review))
  limits = Limits { budget, max_similarity: vectors.score_of(limit) }
  picks = choose(all, [], offers_of(sides), limits)
  picks.map(pick => all.excerpts[pick.sentence].text(reviews)).join(" ")
}

test "the budget can be met exactly, and a sentence that's too long is passed over" {
  praise = "Stays very hot. Fits my cup holder. Lovely green."
  expect chosen_from(praise, "", 7) == "Stays very hot. Fits my cup holder."
  expect chosen_from(praise, "", 6) == "Stays very hot. Lovely green."
  expect chosen_from(praise, "", each(0, 1)) == ""
}

test "the sides share the budget by words, and one may use what the other leaves" {
  praise = "Fits my cup holder. Stays hot. Lovely green."
  expect chosen_from(praise, "Lid leaks. Paint chips. Smells odd.", 8)
    == "Fits my cup holder. Lid leaks. Paint chips."
  expect chosen_from(praise, "Lid leaks.", 10)
    == "Fits my cup holder. Lid leaks. Stays hot. Lovely green."
}

test "the similarity limit holds within a side and between the sides" {
  expect chosen_from("Heavy steel. The steel is heavy.", "Too heavy, this steel. Lid leaks.", 99)
    == "Heavy steel. Lid leaks."
}

test "a pair that's exactly at the limit is allowed" {
  expect chosen_from("Hot. Hot!", "", 99, limit: 1) == "Hot. Hot!"
  expect chosen_from("Hot. Hot!", "", 99, limit: 0.99) == "Hot."
  expect chosen_from("Hot tea. Hot soup. Green.", "", 99, limit: 0) == "Hot tea. Green."
}

test "the limit holds for quotes past the first 64, which aren't in the panel" {
  all = List.filled_by(70, at => "Word{at}.").join(" ")
  expect chosen_from("{all} Word0! Word63! Word64! Word69! Green.", "", 999) == "{all} Green."
}

// Returns the section and the sentence of each pick. The sentences have 4, 2, 2, 2 and 3 words.
fn picks_from(sections: [List<u32>], budget: Size, kept: [Pick] = []) -> List<(Size?, u32)> {
  text = "Fits my cup holder. Stays hot. Lovely green. Paint chips. The lid leaks."
  reviews = reviews_of([(0, 5, text)])
  limits = Limits { budget, max_similarity: vectors.score_of(1) }
  picks = choose(corpus.of(reviews, 1), kept, offers_of(sections), limits)
  picks.map(pick => (pick.heading.topic, pick.sentence))
}

test "the section that has used the fewest words picks next, and the earliest wins a tie" {
  expect picks_from([[0], [], [1, 4], [2, 3]], 99) == [(0, 0), (2, 1), (3, 2), (2, 4), (3, 3)]
  expect picks_from([], 99).is_empty()
}

test "a section that can't take a quote doesn't hold the others up" {
  expect picks_from([[0], [4, 1], [2]], 2) == [(1, 1)]
}

test "a sentence goes to the first section that picks it, even with no similarity limit" {
  expect picks_from([[0, 1], [0, 1, 2], [1]], 99) == [(0, 0), (1, 1), (1, 2)]
}

test "a kept sentence comes first, and its words count toward its section's turn and the budget" {
  kept = [Pick { sentence: 0, heading: heading_at(0) }]
  expect picks_from([[1], [2, 3, 4]], 99, kept) == [(0, 0), (1, 2), (1, 3), (0, 1), (1, 4)]
  expect picks_from([[1], [2, 3, 4]], 7, kept) == [(0, 0), (1, 2)]
  expect picks_from([[1], [2, 3, 4]], 4, kept) == [(0, 0)]
}

test "no section picks a kept sentence again" {
  expect picks_from([[1, 2], [1]], 99, [Pick { sentence: 1, heading: heading_at(1) }])
    == [(1, 1), (0, 2)]
}

test "kept sentences keep out those that are like them, even past the first 64" {
  text = List.filled_by(70, at => "Word{at}.").join(" ")
  reviews = reviews_of([(0, 5, "{text} Word0! Word63! Word64! Word69! Green.")])
  all = corpus.of(reviews, 1)
  kept = List.filled_by(70, at => Pick { sentence: u32(at), heading: heading_at(0) })
  limits = Limits { budget: 999, max_similarity: vectors.score_of(0.3) }
  expect choose(all, kept, offers_of([[70, 71, 72, 73, 74]]), limits)
    == kept + [Pick { sentence: 74, heading: heading_at(0) }]
}
