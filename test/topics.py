#!/usr/bin/env python3
"""Runs the built program on 100,000 reviews with twenty topics, and prints what they add to its time.

The terms are the load's commonest words that end in "a" or "o", so most reviews mention several.
There's no similarity limit, so only the rule against repeats keeps a sentence out of two sections.
"""
import collections
import csv
import re

from harness import make_reviews, run_json

SIDES = {"1": "complaints", "2": "complaints", "3": None, "4": "praise", "5": "praise"}

data = make_reviews("100000")
rows = {row["id"]: row for row in csv.DictReader(data.decode().splitlines())}


def words_in(text):
    return set(re.findall("[a-z]+", text.lower()))


def forms_of(terms):
    """A term's plural may be a word like "lens", and so share its forms with one that ends in "se"."""
    words = [term + plural for term in terms for plural in ("", "s")]
    return {word + ending for word in words for ending in ("", "s", "ed", "ing", "e", "es", "eing")}


def run(*options, cores=4):
    return run_json(data, "-w", "2000", "--max-similarity", "1", *options, cores=cores)


words = {number: words_in(row["text"]) for number, row in rows.items()}
counts = collections.Counter(word for each in words.values() for word in sorted(each))
common = [word for word, _ in counts.most_common() if len(word) > 2 and word[-1] in "ao"]
topics = [common[1 + at : 61 : 20] for at in range(20)]
with open("topics.txt", "w") as file:
    file.writelines(f"T{at}: {', '.join(terms)}\n" for at, terms in enumerate(topics))

options = ["--topics", "topics.txt", "--avoid", common[0]]
report, elapsed = run(*options)
assert report == run(*options, cores=3)[0] and len(report["topics"]) == 20

quoted = []
for terms, topic in zip(topics, report["topics"]):
    forms = forms_of(terms)
    mentioning = [row for number, row in rows.items() if words[number] & forms]
    for side in ("praise", "complaints"):
        names = {row["reviewer"] for row in mentioning if SIDES[row["rating"]] == side}
        assert topic[side]["mentioned_by"] == len({name.replace(" ", "").lower() for name in names})
        assert topic[side]["quotes"], (terms, side)
        for quote in topic[side]["quotes"]:
            source, own = rows[quote["review"]], words_in(quote["text"])
            assert quote["text"] in source["text"] and SIDES[source["rating"]] == side, quote
            assert own & forms and not own & forms_of(common[:1]), quote
            quoted.append((quote["review"], quote["text"]))

assert len(set(quoted)) == len(quoted)
assert 1990 <= sum(len(text.split()) for _, text in quoted) == report["words"] <= 2000
print(f"{elapsed:.2f} s with twenty topics, and {run()[1]:.2f} s without")
