#!/usr/bin/env python3
"""Runs $PROGRAM on a generated season, and compares its results with a plain model's.

The model never normalizes or splits text. It works on tuples of letters, which are only given
their assorted encodings as the files are written.

Usage: season.py [CONTESTS ENTRIES_PER_CONTEST [roll] [round]]
"""
import csv
import os
import random
import subprocess
import sys
import time
from collections import Counter, defaultdict
from datetime import date, timedelta
from itertools import product
from pathlib import Path

CLUES = 15
FIRST_DAY = date(2027, 12, 24)

# Each letter's usual encoding, and all that it may be stored as.
SIGNS = [[sign] for sign in ["", *"\u0bcd\u0bbe\u0bbf\u0bc6\u0bc7"]] + [
    ["\u0bca", "\u0bc6\u0bbe"],
    ["\u0bcb", "\u0bc7\u0bbe", "\u0bc7\u200d\u0bbe"],
    ["\u0bcc", "\u0bc6\u0bd7"],
]
ENCODINGS = {
    base + signs[0]: [base + sign for sign in signs]
    for base in ["க", "ழ", "ள", "க்ஷ"]
    for signs in SIGNS
}
ENCODINGS["ஔ"] = ["\u0b94", "\u0b92\u0bd7"]
ENCODINGS["ஸ்ரீ"] = ["ஸ்ரீ", "ஶ்ரீ"]
LETTERS = list(ENCODINGS)

rng = random.Random(1)


def random_word():
    return tuple(rng.choices(LETTERS, k=rng.randint(1, 7)))


def stored(word):
    padding = rng.choice(["", " ", "\u200c"])
    return "".join(rng.choice(ENCODINGS[letter]) for letter in word) + padding


def as_sent(word):
    before, after = rng.choices([""] * 12 + ["~", "|", "₹", "👍🏽", "≠", "=\u0338"], k=2)
    return before + stored(word) + after


def as_typed(number):
    before, after = rng.choices([""] * 12 + ["`", "´", "™", "№", "≠", "=\u0338"], k=2)
    return before + number.replace("S", rng.choice(["S", "s-", "Ｓ"])) + after


def attempt(words, skill):
    word = rng.choice(words)
    if rng.random() < skill:
        return word
    at, letter = rng.randrange(len(word)), (rng.choice(LETTERS),)
    before, after = word[:at], word[at + 1:]
    return rng.choice([(), before + letter + after, before + after, word + letter])


def write_csv(path, rows):
    os.makedirs(os.path.dirname(path), exist_ok=True)
    with open(path, "w", encoding="utf-8-sig", newline="") as file:
        csv.writer(file).writerows(rows)


def day(number):
    return FIRST_DAY + timedelta(days=number)


def write_roll(highest_number, weeks):
    """Returns the days on which each number is subscribed, and the names that the roll gives."""
    rows = []
    for number in range(highest_number + 1):
        for _ in range(rng.randint(0 if number else 1, 3)):
            # Each end is a contest's day, or a day either side of it.
            ends = sorted(7 * rng.randrange(weeks) + rng.randint(-1, 1) for _ in range(2))
            first, last = (rng.choice([end, end, None]) for end in ends)
            rows.append((f"S{number}", rng.choice(["", f"name{len(rows)}"]), first, last))
    rng.shuffle(rows)
    write_csv("season/subscribers.csv", [["subscriber", "name", "from", "until"]] + [
        [as_typed(who), name,
         *("" if end is None else day(end) for end in ends)]
        for who, name, *ends in rows
    ])

    days = defaultdict(set)
    for who, _, first, last in rows:
        end = 7 * weeks if last is None else last + 1
        days[who].update(range(0 if first is None else first, end))
    return dict(days), {who: name for who, name, _, _ in rows if name}


def reason_to_set_aside(roll, sender, today):
    if roll is None:
        return None
    if not sender:
        return "no number"
    if sender not in roll:
        return "not on the roll"
    return None if today in roll[sender] else "not subscribed"


def write_contest(name, entry_count, has_roll):
    """Returns the accepted words of each clue that stands, and the entries."""
    key = {clue: [random_word() for _ in range(rng.randint(1, 3))] for clue in range(CLUES)}
    withdrawn = rng.sample(range(CLUES), rng.randint(0, 2))
    write_csv(f"season/{name}/key.csv", [["clue", "answers", "spellings", "withdrawn"]] + [
        [clue, "|".join(map(stored, words[:2])), "|".join(map(stored, words[2:])),
         "yes" if clue in withdrawn else ""]
        for clue, words in key.items()
    ])

    entries = []
    for _ in range(entry_count):
        sender, skill = f"S{rng.randint(0, entry_count // 2)}", rng.random()
        if has_roll and rng.random() < 0.05:
            sender = ""
        entries.append((sender, [attempt(words, skill) for words in key.values()]))
    write_csv(f"season/{name}/entries.csv", [["subscriber", *key]] + [
        [as_typed(sender), *map(as_sent, answers)]
        for sender, answers in entries
    ])
    return {clue: words for clue, words in key.items() if clue not in withdrawn}, entries


def marks(answer, words):
    if answer in words:
        return len(words[0])
    in_place = max(sum(a == b for a, b in zip(answer, word)) for word in words)
    return min(in_place, len(words[0]) - 1)


def score(answers, key):
    return sum(marks(answers[clue], key[clue]) for clue in key)


def round_sums(by_score, winners, fund, round_to):
    """Tries every way to round, and takes the affordable one that's best for the best scores."""
    choices = [
        {(2 * prize + round_to) // (2 * round_to) * round_to, prize // round_to * round_to}
        for prize in by_score.values()
    ]
    best = max(
        sums for sums in product(*choices)
        if list(sums) == sorted(sums, reverse=True)
        and sum(winners[score] * prize for score, prize in zip(by_score, sums)) <= fund
    )
    return Counter(dict(zip(by_score, best)))


def prizes(scores, fund, shares, round_to):
    winners = Counter(score for score in scores.values() if score > 0)
    by_score, prize = Counter(), fund
    for score, share in zip(sorted(winners, reverse=True), shares):
        by_score[score] = prize = min(prize, fund * share // 100 // winners[score])
    by_score = round_sums(by_score, winners, fund, round_to)
    return {sender: by_score[score] for sender, score in scores.items()}


def clue_lines(key, counted):
    lines = []
    for clue, words in key.items():
        given = [{answers[clue] for answers in sent} - {()} for sent in counted.values()]
        wrong = [answers - set(words) for answers in given]
        people = Counter("".join(word) for answers in wrong for word in answers)
        listed = ", ".join(f"{word} ({people[word]})" for word in highest_first(people))
        fooled, blank = sum(map(bool, wrong)), given.count(set())
        answer = "".join(words[0])
        lines.append((-fooled, clue, f"{clue} {fooled} {blank} {answer}: {listed or 'none'}"))
    return [line for _, _, line in sorted(lines)]


def highest_first(counts):
    return sorted(counts, key=lambda name: (-counts[name], name))


def run(*arguments):
    started = time.monotonic()
    output = subprocess.check_output([os.environ["PROGRAM"], *arguments], encoding="utf-8")
    print(f"{arguments[0]} took {time.monotonic() - started:.1f} s")
    return output


def single_spaced(section):
    return [" ".join(line.split()) for line in section.splitlines()]


def check_season(entry_counts, has_roll, is_rounded):
    Path("season/subscribers.csv").unlink(missing_ok=True)
    roll, names = write_roll(max(entry_counts) // 2, len(entry_counts)) if has_roll else (None, {})
    listed = [["contest", "fund", "shares", "entry_limit", "date", "round_to"]]
    totals, played, won, carryover = Counter(), Counter(), Counter(), 0
    for week, entry_count in enumerate(entry_counts):
        added, limit = rng.randrange(500_000), rng.randint(1, 3)
        shares = rng.choice([[100], [50, 30, 20], [10, 20, 30, 40]])
        round_to = rng.choice(["", 1, 2, 5, 10, 100, 5000, 100_000]) if is_rounded else ""
        listed.append([week, added, " ".join(map(str, shares)), limit, day(7 * week), round_to])
        key, entries = write_contest(week, entry_count, has_roll)

        counted, uncounted = defaultdict(list), []
        for line, (sender, answers) in enumerate(entries, start=2):
            if reason := reason_to_set_aside(roll, sender, 7 * week):
                uncounted.append((line, sender, answers, reason))
            elif len(counted[sender]) < limit:
                counted[sender].append(answers)
            else:
                uncounted.append((line, sender, answers, "over the limit"))
        scores = {
            sender: max(score(answers, key) for answers in sent)
            for sender, sent in counted.items()
        }
        paid = prizes(scores, carryover + added, shares, round_to or 1)
        carryover += added - sum(paid.values())
        totals.update(scores)
        played.update(scores.keys())
        won.update(paid)
    write_csv("season/contests.csv", listed if is_rounded else [row[:-1] for row in listed])

    assert run("winners", "season").splitlines()[1:] == [
        f"{who},{names.get(who, '')},{scores[who]},{paid[who]}"
        for who in highest_first(scores) if paid[who]
    ]
    assert run("uncounted", "season").splitlines()[1:] == [
        f"{line},{who},,{score(answers, key)},{reason}" for line, who, answers, reason in uncounted
    ]

    if sender in scores:
        assert f"Score {scores[sender]}" in single_spaced(run("marks", "season", sender))
    elif sender:
        assert run("marks", "season", sender).splitlines()[3::2] == [
            f"The entry on line {line} is set aside: {reason}"
            for line, who, _, reason in uncounted if who == sender
        ]

    report = run("report", "season", "--leaders", "999999999", "--wrong", "999999999")
    overview, _, account, standings, clues = report.split("\n\n")
    aside = [score(answers, key) for *_, answers, reason in uncounted if reason != "over the limit"]
    best = f"{len(aside)} (best score {max(aside)})" if aside else "none"
    assert single_spaced(overview)[1:-2] == [
        f"Subscribers {len(counted)}",
        f"Entries {len(entries) - len(uncounted)} counted, "
        f"{len(uncounted) - len(aside)} over the limit of {limit} each",
    ] + ([f"Set aside {best}"] if has_roll else [])
    assert f"Carried over ₹{carryover}" in single_spaced(account.replace(",", ""))
    rank = {total: 1 + sum(t > total for t in totals.values()) for total in set(totals.values())}
    assert single_spaced(standings.replace(",", ""))[2:] == [
        f"{rank[totals[who]]} {totals[who]} {played[who]} ₹{won[who]} {who} {names.get(who, '')}".strip()
        for who in highest_first(totals)
    ]
    assert single_spaced(clues)[2:] == clue_lines(key, counted)


if len(sys.argv) >= 3:
    check_season([int(sys.argv[2])] * int(sys.argv[1]), "roll" in sys.argv, "round" in sys.argv)
else:
    for has_roll, is_rounded in product([False, True], repeat=2):
        for size in range(1, 30):
            check_season([size, 0, size], has_roll, is_rounded)
        check_season([10_000] * 3, has_roll, is_rounded)
