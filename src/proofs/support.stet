// Says what each stage of counting support has done.
part of support

// The panel has these quotes, and `praise` has a bit for each that's praise.
spec fn has_quotes(held: Panel, praise: u64, all: Corpus, quotes: [u32]) -> Bool {
  held.size == quotes.size and every lane, quoted in quotes {
    quoted < all.excerpts.size
      and held.members[lane] == all.vectors.terms_of(quoted)
      and has_bit(praise, lane) == (all.reviews.sides[all.excerpts[quoted].review] == :praise)
  }
}

spec fn is_listed(echoes: [Echo], reviewer: Int, lane: Int) -> Bool {
  any echo in echoes { echo.reviewer == reviewer and has_bit(echo.quotes, lane) }
}

// The list has just the echoes in the sentences `first..end`.
spec fn lists_echoes(
  echoes: [Echo],
  all: Corpus,
  quotes: [u32],
  threshold: Int,
  first: Int,
  end: Int,
) -> Bool {
  every lane, quoted in quotes {
    every reviewer in 0..possible_reviewers {
      is_listed(echoes, reviewer, lane) == has_echoed(all, reviewer, quoted, threshold, first, end)
    }
  }
}

proof fn one_more_sentence(
  echoes: [Echo],
  echo: Echo,
  all: Corpus,
  quotes: [u32],
  threshold: Int,
  first: Int,
  at: Int,
) {
  require first <= at, 0 <= at < all.excerpts.size
  require lists_echoes(echoes, all, quotes, threshold, first, at)
  require echo.reviewer == all.reviews.reviewers[all.excerpts[at].review]
  require every lane, quoted in quotes {
    has_bit(echo.quotes, lane) == is_echo(all, at, quoted, threshold)
  }

  claim lists_echoes(echoes + [echo], all, quotes, threshold, first, at + 1)
  claim if echo.quotes == 0 { lists_echoes(echoes, all, quotes, threshold, first, at + 1) }
}

spec fn is_marked(masks: [u64], reviewer: Int, lane: Int) -> Bool {
  0 <= reviewer < masks.size and has_bit(masks[reviewer], lane)
}

// The masks have just the echoes in the sentences before `end`.
spec fn marks_echoes(masks: [u64], all: Corpus, quotes: [u32], threshold: Int, end: Int) -> Bool {
  every lane, quoted in quotes {
    every reviewer in 0..possible_reviewers {
      is_marked(masks, reviewer, lane) == has_echoed(all, reviewer, quoted, threshold, 0, end)
    }
  }
}

proof fn counts_agree(all: Corpus, quoted: Int, threshold: Int, masks: [u64], lane: Int) {
  require masks.size <= possible_reviewers
  require every reviewer in 0..possible_reviewers {
    is_marked(masks, reviewer, lane) == supports(all, reviewer, quoted, threshold)
  }

  claim supporters(all, quoted, threshold) == masks.count(bits => has_bit(bits, lane))

  count_marks(masks, lane, possible_reviewers)
}

proof fn count_marks(masks: [u64], lane: Int, end: Int) {
  require end >= 0
  claim range_list(0, end).count(reviewer => is_marked(masks, reviewer, lane))
    == masks[..min(end, masks.size)].count(bits => has_bit(bits, lane))

  if end > 0 { count_marks(masks, lane, end - 1) }
}
