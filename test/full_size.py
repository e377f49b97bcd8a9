#!/usr/bin/env python3
"""Runs the built program on 60,000 applicants and 200 courses, and checks what it writes.

Offers, waiting lists and alternatives are checked for everyone. Scores are worked out again, by
trying every assignment, for every 40th applicant, or for every Nth if N is given as an argument.
"""
import re
import sys
from collections import defaultdict

from helpers import invent_files, rows, run

POINTS = {grade: 9 - at for at, grade in enumerate("A1 B2 B3 C4 C5 C6 D7 E8 F9".split())}


def slots_of(course):
    """Returns (subjects, minimum, weight) for each subject that an invented course needs."""
    slots = []
    for text in course["requirements"].split("; "):
        parts = re.fullmatch(r"(?:(\d+) of )?(.+) ([A-F]\d)(?: x(\d+))?", text).groups()
        count, subjects, minimum, weight = parts
        slots += [(subjects.split("/"), POINTS[minimum], int(weight or 1))] * int(count or 1)
    return slots


def best_points(slots, grades, used=()):
    if not slots:
        return 0
    subjects, minimum, weight = slots[0]
    totals = []
    for subject in grades if subjects == ["any"] else subjects:
        if subject not in used and grades.get(subject, 0) >= minimum:
            rest = best_points(slots[1:], grades, (*used, subject))
            if rest is not None:
                totals.append(grades[subject] * weight + rest)
    return max(totals, default=None)


def check_scores(courses, applicants, scores):
    slots = {code: slots_of(course) for code, course in courses.items()}
    for applicant in applicants:
        grades = {subject: POINTS[cell] for subject, cell in applicant.items() if cell in POINTS}
        utme, expected = int(applicant["utme"]), {}
        for code, course in courses.items():
            points = best_points(slots[code], grades)
            if points is not None and utme >= int(course["minimum_utme"]):
                expected[code] = utme * int(course["utme_weight"]) + points
        assert scores[applicant["id"]] == expected, applicant["id"]


def listed_by_course(path):
    listed = defaultdict(list)
    for row in rows(path):
        listed[row["course"]].append((int(row["score"]), row["id"]))
    return listed


def check_placement(courses, applicants, scores):
    admitted, waiting = listed_by_course("out/offers.csv"), listed_by_course("out/waiting.csv")
    offers = {who: code for code in admitted for _, who in admitted[code]}
    assert len(offers) == sum(map(len, admitted.values())), "someone has two offers"

    # Everyone who qualifies for a course, and has no offer that they like better.
    wanting = defaultdict(list)
    for applicant in applicants:
        who, choices = applicant["id"], applicant["choices"].split()
        for code in choices[: choices.index(offers[who]) + 1] if who in offers else choices:
            if code in scores[who]:
                wanting[code].append((scores[who][code], who))

    for code, course in courses.items():
        ranked = sorted(wanting[code], key=lambda each: -each[0])
        assert admitted[code] == ranked[: int(course["places"])], code
        assert waiting[code] == ranked[int(course["places"]) :], code

    vacant = [code for code, course in courses.items() if len(admitted[code]) < int(course["places"])]
    assert 0 < len(vacant) < len(courses), "there should be both full and vacant courses"
    shown = [(row["id"], row["open_courses"].split()) for row in rows("out/alternatives.csv")]
    unplaced = [applicant["id"] for applicant in applicants if applicant["id"] not in offers]
    assert shown == [(who, [code for code in vacant if code in scores[who]]) for who in unplaced]


def main():
    invent_files()
    run("place courses.csv applicants.csv --out out", "totals.txt")
    run("explain courses.csv applicants.csv U060000", "explained.txt")

    courses = {course["code"]: course for course in rows("courses.csv")}
    applicants = list(rows("applicants.csv"))
    assert (len(courses), len(applicants)) == (200, 60_000)
    scores = defaultdict(dict)
    for row in rows("scores.csv"):
        scores[row["id"]][row["course"]] = int(row["score"])

    check_scores(courses, applicants[:: int(sys.argv[1]) if sys.argv[1:] else 40], scores)
    check_placement(courses, applicants, scores)


main()
