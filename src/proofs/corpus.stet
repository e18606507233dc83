// Shows that no review falls between two parts.
part of corpus

proof fn parts_cover(shares: [List<Excerpt>], all: Reviews, parts: Int) {
  require parts > 0, shares.size <= parts
  require every part in 0..shares.size {
    every review in all.count() * part / parts..all.count() * (part + 1) / parts {
      covers(shares[part], all, review)
    }
  }

  claim every review in 0..all.count() * shares.size / parts {
    covers(shares.flat_map(share => share), all, review)
  }

  if shares.size > 0 { parts_cover(shares[..shares.size - 1], all, parts) }
}
