#!/usr/bin/env python3
"""Answers a table with more questions than are kept, in two rounds through the built program."""
import csv
import os
import subprocess

KEPT, TOWNS = 10_000, 11_500

with open("list.csv", "w") as file:
    file.write("code,name,state,founded\n")
    file.writelines(f"{number:05},Tepic,Nayarit,\n" for number in range(2_500))

# Every town comes once, and then every third one again, so counts still grow once there's no room.
rows = list(range(TOWNS)) + list(range(0, TOWNS, 3))
with open("table.csv", "w", encoding="utf-8") as file:
    file.write("municipio\n")
    file.writelines(f"Rincón {number}\n" for number in rows)


def run(*options):
    """Returns the rows that were printed, and the lines on standard error."""
    result = subprocess.run([os.environ["PROGRAM"], "-p", "list.csv", "table.csv", *options],
                            capture_output=True, encoding="utf-8", check=True)
    return list(csv.DictReader(result.stdout.splitlines())), result.stderr.splitlines()


def check_questions(asked, numbers):
    expected = [(f"Rincon {number}", "2") for number in numbers if number % 3 == 0]
    expected += [(f"Rincon {number}", "1") for number in numbers if number % 3 != 0]
    assert [(row["town"], row["rows"]) for row in asked] == expected


def save_answers(asked):
    """Saves them as a spreadsheet would, with semicolons and no leading zeros."""
    with open("answers.csv", "w", newline="", encoding="utf-8-sig") as file:
        writer = csv.DictWriter(file, asked[0].keys(), delimiter=";")
        writer.writeheader()
        writer.writerows({**row, "answer": int(row["town"].split()[1]) % 2_500} for row in asked)


first, messages = run("--questions")
check_questions(first, range(KEPT))
assert messages[:-1] == [
    "placetag: 2000 rows were left out, as only the first 10,000 questions are kept"], messages

save_answers(first)
second, messages = run("--questions", "--answers", "answers.csv")
check_questions(second, range(KEPT, TOWNS))
assert len(messages) == 1 and "13334 coded, 2000 unsettled" in messages[0], messages

save_answers(first + second)
tagged, _ = run("--answers", "answers.csv")
assert [row["place_code"] for row in tagged] == [f"{number % 2_500:05}" for number in rows]
