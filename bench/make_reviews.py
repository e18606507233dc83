#!/usr/bin/env python3
"""Prints a CSV file of made-up reviews, to time the program on.

usage: make_reviews.py COUNT [STYLE]

A review has one to nine sentences, and half of those reword one of 40 themes. How closely they do
that decides how many pairs are similar, so there are several styles:
  typical    the default, which the program is tuned for: rewordings add up to ten words
  close      rewordings add few words, and the commonest themes are much commoner than the rest
  loose      rewordings are as long as other sentences, and no common word is a stop word
  messy      there are quotes, lists, abbreviations, accents and emoji, and CR LF ends a row
  anonymous  nobody has a name, so all count as one reviewer
"""
import csv
import itertools
import random
import sys

count = int(sys.argv[1])
style = sys.argv[2] if len(sys.argv) > 2 else "typical"
rng = random.Random(1)

STOP_WORDS = "the it and i a is to my this for of in was very but with not that so have on".split()
ONSETS = "b c d f g h j k l m n p r s t v w br ch cl fl gr pl sh st tr".split()
ENDINGS = ["", "", "", "n", "r", "t", "l", "s", "ed", "ing", "y"]
ODDITIES = ['"so good"', "(see Dr. Lee)", "16 oz.", "don’t", "café", "👍", "well...", "\n-", "\n\n"]


def make_vocabulary():
    words = dict.fromkeys([] if style == "loose" else STOP_WORDS)
    while len(words) < 30_000:
        syllables = 1 if len(words) < 300 else rng.choice([2, 2, 3])
        stem = "".join(rng.choice(ONSETS) + rng.choice("aeiou") for _ in range(syllables))
        words[stem + rng.choice(ENDINGS)] = None
    return list(words)


WORDS = make_vocabulary()
ZIPF = list(itertools.accumulate(1 / (rank + 2) for rank in range(len(WORDS))))
THEMES = [
    [rng.sample(WORDS[30:1500], rng.randint(3, 6)) for _ in range(size)] for size in (24, 16)
]
THEMES[1][0] = ["the", "lid", "leaks"]


def any_words(size):
    return rng.choices(WORDS, cum_weights=ZIPF, k=size)


def reword(theme):
    words = [word for word in theme if rng.random() < 0.85] or theme[:1]
    most = {"close": 4, "loose": 25 - len(words)}.get(style, 10)
    for word in any_words(max(rng.randint(1, most), 3 - len(words))):
        words.insert(rng.randint(0, len(words)), word)
    return words


def make_sentence(rating):
    if rng.random() < 0.5:
        themes = THEMES[rng.randrange(2) if rating == 3 else rating < 3]
        skew = 1 if style == "close" else 0.6
        [theme] = rng.choices(themes, [(rank + 1) ** -skew for rank in range(len(themes))])
        words = list(theme) if rng.random() < 0.15 else reword(theme)
    else:
        words = any_words(rng.randint(3, 25))
    if len(words) > 8 and rng.random() < 0.4:
        words[rng.randrange(2, len(words) - 2)] += ","
    if style == "messy" and rng.random() < 0.2:
        words.insert(rng.randint(0, len(words)), rng.choice(ODDITIES))
    return " ".join(words).capitalize() + rng.choice("....!")


writer = csv.writer(sys.stdout, lineterminator="\r\n" if style == "messy" else "\n")
writer.writerow(["id", "reviewer", "rating", "text"])
for number in range(count):
    [rating] = rng.choices([1, 2, 3, 4, 5], [13, 12, 15, 22, 38])
    person = rng.randrange(number + 1) if rng.random() < 0.08 else number
    name = f"{WORDS[300 + person % 9000].title()} {WORDS[9300 + person // 9000].title()}"
    text = " ".join(make_sentence(rating) for _ in range(rng.randint(1, 9)))
    writer.writerow([f"R{number + 1}", "" if style == "anonymous" else name, rating, text])
