#!/usr/bin/env python3
"""Runs the built program, with its real vector code, on pairs whose cosine is exactly a half.

Six sentences make a ring, in which each shares half of its words with each neighbor. Every word is
then equally rare, and the sizes are ones whose weights are whole numbers, so rounding needn't help.
"""
from harness import run_json

RING = 6


def quotes(reviews, *options):
    """Returns each quote's support, by its place in the ring."""
    report, _ = run_json(reviews.encode(), "-w", "1000000", *options)
    found = report["praise"]["quotes"]
    assert report["words"] == sum(len(quote["text"].split()) for quote in found)
    return {int(quote["review"]): quote["other_reviewers"] for quote in found}


for size in (4, 16, 100, 144, 10_000, 90_000):
    halves = [" ".join(f"W{at}x{word}" for word in range(size // 2)) for at in range(RING)]
    rows = [f"{at},user{at},5,{halves[at - 1]} {halves[at]}.\n" for at in range(RING)]
    reviews = "id,reviewer,rating,text\n" + "".join(rows)

    for similar, support in (("0.5", 2), ("0.52", 0)):
        found = quotes(reviews, "--similar", similar, "--max-similarity", "0.52")
        assert found == dict.fromkeys(range(RING), support), (size, similar, found)

    # No neighbors are both selected, and all rank alike, so the earliest wins.
    assert sorted(quotes(reviews, "--max-similarity", "0.49")) == [0, 2, 4], size
