#!/usr/bin/env python3
"""Runs the built program on ten thousand reviews, and checks every rule by its own arithmetic.

The words are made up, so that stemming leaves them alone. The reviews are left in reviews.csv.
"""
import collections
import csv
import itertools
import math
import random

from harness import run_json

rng = random.Random(1)
SYLLABLES = [c + v for c in "bdfgklmnprtvz" for v in "aiou"]
WORDS = ["".join(parts) for parts in itertools.product(SYLLABLES, repeat=3)][:20_000]
ZIPF = list(itertools.accumulate(1 / (rank + 5) for rank in range(len(WORDS))))
FILLERS = ["the", "it", "is", "and", "my", "very"]
THEMES = {
    side: [rng.sample(WORDS[:1000], 4) for _ in range(30)] for side in ("praise", "complaints")
}
THEME_SHARES = [1 / (rank + 1) for rank in range(30)]
SIDES = {1: "complaints", 2: "complaints", 3: None, 4: "praise", 5: "praise"}

Review = collections.namedtuple("Review", "reviewer rating sentences")


def make_sentence(side):
    """A third of the sentences reword one of their side's themes."""
    if rng.random() < 1 / 3:
        [theme] = rng.choices(THEMES[side], THEME_SHARES)
        words = rng.sample(theme, rng.randint(3, 4))
        words += rng.choices(WORDS, cum_weights=ZIPF, k=rng.randint(0, 4))
    else:
        words = rng.choices(WORDS, cum_weights=ZIPF, k=rng.randint(2, 14))
    words += rng.choices(FILLERS, k=len(words))
    rng.shuffle(words)
    return " ".join(words).capitalize() + rng.choice("..!?")


def make_review():
    rating = rng.choice([1, 2, 3, 4, 4, 5, 5, 5, 5, 5])
    sentences = [make_sentence(SIDES[rating] or "praise") for _ in range(rng.randint(1, 12))]
    return Review(f"user{rng.randrange(7000)}", rating, sentences)


def weigh(sentences):
    keywords = [set(sentence[:-1].lower().split()) - set(FILLERS) for sentence in sentences]
    counts = collections.Counter(word for words in keywords for word in words)
    vectors = {}
    for sentence, words in zip(sentences, keywords):
        rarities = {word: math.log(1 + len(sentences) / counts[word]) for word in words}
        length = math.hypot(*rarities.values())
        vectors[sentence] = {word: rarity / length for word, rarity in rarities.items()}
    return vectors


def cosine(a, b, rounded=lambda weight: weight):
    return sum(rounded(a[word]) * rounded(b[word]) for word in a.keys() & b.keys())


def is_similar(a, b):
    """Rounds the weights as NOTES.md says, so that counts of support can be compared exactly."""
    return cosine(a, b, lambda weight: math.ceil(weight * 30_000)) * 100 >= 35 * 30_000**2


def check_quote(quote, side):
    source = reviews[int(quote["review"])]
    assert quote["text"] in source.sentences and SIDES[source.rating] == side, quote
    assert (quote["reviewer"], quote["rating"]) == (source.reviewer, source.rating), quote
    agreeing = reviewers_who(side, lambda each: is_similar(vectors[quote["text"]], vectors[each]))
    assert quote["other_reviewers"] == len(agreeing - {source.reviewer}), quote


def reviewers_who(side, wrote):
    return {
        review.reviewer
        for review in reviews
        if SIDES[review.rating] == side and any(map(wrote, review.sentences))
    }


def check_limits(texts, report):
    assert 110 <= sum(len(text.split()) for text in texts) == report["words"] <= 120
    for a, b in itertools.combinations(texts, 2):
        assert cosine(vectors[a], vectors[b]) <= 0.2, (a, b)


def mentions(sentence, terms):
    return any(all(word in vectors[sentence] for word in term.split()) for term in terms)


reviews = [make_review() for _ in range(10_000)]
with open("reviews.csv", "w", newline="") as file:
    writer = csv.writer(file)
    writer.writerow(["id", "reviewer", "rating", "text"])
    for number, review in enumerate(reviews):
        writer.writerow([number, review.reviewer, review.rating, " ".join(review.sentences)])

report, elapsed = run_json(b"", "reviews.csv")

sentences = [each for review in reviews if SIDES[review.rating] for each in review.sentences]
vectors = weigh(sentences)
texts = []
for side, themes in THEMES.items():
    quotes = report[side]["quotes"]
    for quote in quotes:
        check_quote(quote, side)
        texts.append(quote["text"])

    # The three commonest themes come first, in order.
    for rank in range(3):
        assert len(vectors[quotes[rank]["text"]].keys() & themes[rank]) >= 3, (side, rank)

check_limits(texts, report)
print(f"{len(texts)} quotes from {len(sentences)} sentences in {elapsed:.2f} s")

# Each topic has a word of a complaint, and two of a praise. The commonest praise is avoided.
topics = [
    [THEMES["complaints"][rank][0], " ".join(THEMES["praise"][rank][:2])] for rank in range(6)
]
avoided = [THEMES["praise"][0][0], " ".join(WORDS[:2])]
with open("topics.txt", "w") as file:
    file.writelines(f"T{rank}: {', '.join(terms)}\n" for rank, terms in enumerate(topics))

options = ["--topics", "topics.txt", "--avoid", ",".join(avoided), "reviews.csv"]
report, _ = run_json(b"", *options)
assert [topic["name"] for topic in report["topics"]] == [f"T{rank}" for rank in range(6)]
texts = []
for terms, topic in zip(topics, report["topics"]):
    for side in THEMES:
        mentioning = reviewers_who(side, lambda each: mentions(each, terms))
        assert topic[side]["mentioned_by"] == len(mentioning), (terms, side)
        assert topic[side]["reviewers"] == len(reviewers_who(side, bool)), (terms, side)
        for quote in topic[side]["quotes"]:
            check_quote(quote, side)
            assert mentions(quote["text"], terms) and not mentions(quote["text"], avoided), quote
            texts.append(quote["text"])

check_limits(texts, report)
