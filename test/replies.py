#!/usr/bin/env python3
"""Takes the built program through five rounds of 20,000 replies among 60,000 applicants.

Each round but the first also revises 50 courses' places. After each, the offers, waiting lists and
changes are compared with the textbook algorithm's, and nobody may be worse off unless they declined
or withdrew. test/full_size.py checks the scores.
"""
import heapq
import random
from collections import defaultdict, namedtuple

from helpers import invent_files, rows, run

Wish = namedtuple("Wish", "number course round")
FILES = "courses.csv applicants.csv"


def cells(path, columns):
    return [[row[column] for column in columns.split()] for row in rows(path)]


class Season:
    def __init__(self):
        self.places = {code: int(places) for code, places in cells("courses.csv", "code places")}
        self.scores = defaultdict(dict)
        for who, code, score in cells("scores.csv", "id course score"):
            self.scores[who][code] = int(score)
        self.wishes = {
            who: [Wish(number, code, 0) for number, code in enumerate(choices.split(), 1)]
            for who, choices in cells("applicants.csv", "id choices")
        }
        self.counts = {who: len(wishes) for who, wishes in self.wishes.items()}
        self.order = {who: at for at, who in enumerate(self.wishes)}
        self.last_word = {}
        self.fill()

    def merit(self, who, wish):
        return -wish.round, self.scores[who][wish.course], -self.order[who]

    def qualified(self, who):
        return (wish for wish in self.wishes[who] if wish.course in self.scores[who])

    def fill(self):
        untried = {who: self.qualified(who) for who in self.wishes}
        self.held, self.refused, free = defaultdict(list), defaultdict(list), list(self.wishes)
        while free:
            who = free.pop()
            if wish := next(untried[who], None):
                heapq.heappush(self.held[wish.course], (self.merit(who, wish), who, wish))
                if len(self.held[wish.course]) > self.places[wish.course]:
                    loser = heapq.heappop(self.held[wish.course])
                    self.refused[wish.course].append(loser)
                    free.append(loser[1])
        self.offers = {who: wish for held in self.held.values() for _, who, wish in held}
        self.vacant = [code for code, places in self.places.items() if len(self.held[code]) < places]

    def reply(self, who, number, rng):
        """Makes up a reply that fits, and applies it."""
        offer = self.offers.get(who)
        open_courses = [code for code in self.vacant if code in self.scores[who]]
        if rng.random() < 0.05 or not (offer or open_courses):
            self.wishes[who] = []
            return "withdraw", []
        if offer and rng.random() < 0.6:
            self.wishes[who] = [offer]
            return "accept", [offer.course]
        if offer:
            self.wishes[who] = [wish for wish in self.wishes[who] if wish.number < offer.number]
            return "decline", [offer.course]
        wanted = rng.sample(open_courses, min(3, len(open_courses)))
        for code in wanted:
            self.counts[who] += 1
            self.wishes[who].append(Wish(self.counts[who], code, number))
        return "request", wanted

    def revise(self, code, rng):
        """Makes up a number of places, which leaves room for the holders who are staying."""
        staying = sum(wish in self.wishes[who] for _, who, wish in self.held[code])
        self.places[code] = rng.choice([staying, staying + 1, self.places[code] + 30])
        return self.places[code]

    def listed(self, lists, last_cell):
        return [
            [code, who, str(self.scores[who][code]), str(wish.number), last_cell(who)]
            for code in self.places
            for _, who, wish in sorted(lists[code], reverse=True)
        ]


def code_of(offers, who):
    return offers[who].course if who in offers else ""


def check_round(season, before, words):
    run(f"place {FILES} --out out --replies replies.csv", "totals.txt")
    run(f"changes {FILES} --replies replies.csv", "changes.csv")

    offers = season.listed(season.held, lambda who: "yes" * (season.last_word.get(who) == "accept"))
    assert cells("out/offers.csv", "course id score choice accepted") == offers
    waiting = season.listed(season.refused, lambda who: code_of(season.offers, who))
    assert cells("out/waiting.csv", "course id score choice offer") == waiting
    summary = [
        [code, str(places), str(places - len(season.held[code]))]
        for code, places in season.places.items()
    ]
    assert cells("out/summary.csv", "course places vacancies") == summary
    moves = [[who, code_of(before, who), code_of(season.offers, who)] for who in season.wishes]
    assert cells("changes.csv", "id was now") == [move for move in moves if move[1] != move[2]]

    for who, offer in before.items():
        if words.get(who) not in ("decline", "withdraw"):
            assert season.offers[who].number <= offer.number, who


def main():
    invent_files()
    season, rng = Season(), random.Random(1)
    with open("replies.csv", "w") as file:
        file.write("round,id,reply,courses\n")
        for number in range(1, 6):
            before, words = season.offers, {}
            present = [who for who in season.wishes if season.last_word.get(who) != "withdraw"]
            for who in rng.sample(present, 20_000):
                words[who], codes = season.reply(who, number, rng)
                file.write(f"{number},{who},{words[who]},{' '.join(codes)}\n")
            for code in rng.sample(list(season.places), 50) if number > 1 else []:
                file.write(f"{number},,places,{code} {season.revise(code, rng)}\n")
            file.flush()
            season.last_word.update(words)
            season.fill()
            check_round(season, before, words)


main()
