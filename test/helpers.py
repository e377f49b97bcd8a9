"""What the Python scripts share. With no #! line, this isn't run as a test."""
import csv
import os
import subprocess
import time


def run(arguments, output):
    """Runs the built program with its output in this file, and prints how long it took."""
    start = time.monotonic()
    with open(output, "wb") as file:
        subprocess.run([os.environ["PROGRAM"], *arguments.split()], stdout=file, check=True)
    print(f"{arguments}: {time.monotonic() - start:.3f} s")


def invent_files():
    """Makes courses.csv with 200 courses, applicants.csv with 60,000 applicants, and scores.csv."""
    run("invent-courses", "courses.csv")
    run("invent-applicants courses.csv", "applicants.csv")
    run("scores courses.csv applicants.csv", "scores.csv")


def rows(path):
    with open(path, encoding="utf-8-sig", newline="") as file:
        yield from csv.DictReader(file)
