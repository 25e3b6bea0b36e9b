#!/usr/bin/env python3
"""Checks that a long table needs no more memory than a short one, whatever kind of rows it has,
and that its rows all come out while its input is still open. Only questions wait for its end."""
import itertools
import os
import subprocess
import sys
import time

# The short table is long enough to fill the waiting rows, the remembered searches and the questions.
SHORT, LONG = 50_000, 450_000
SLACK = 3_000_000  # That's a huge page and a bit, and under 8 bytes for each extra row.

LIST = """code,name,state,founded
07048,Juarez,Chiapas,
07065,Palenque,Chiapas,
08037,Juarez,Chihuahua,
08040,Madera,Chihuahua,
18017,Tepic,Nayarit,
"""

ANSWERS = """town,state,answer
Juarez,,8037
Palenke,,none
Tepik,,18017
"""

# The heading ends any tie's wait.
LAST_ROWS = "COLIMA,\nthe end,1\n"


def peak_so_far(pid):
    """Returns bytes, or None if the system doesn't say. getrusage would count Python's as well."""
    if not os.path.exists(f"/proc/{pid}/status"):
        return None
    with open(f"/proc/{pid}/status") as status:
        return next((int(line.split()[1]) * 1024 for line in status if "VmHWM" in line), None)


def has_printed_last_row():
    with open("out.csv", "rb") as out:
        out.seek(max(0, os.path.getsize("out.csv") - 100))
        return b"the end,1," in out.read()


def peak_for(table, options):
    with open("out.csv", "wb") as out, subprocess.Popen(
            [os.environ["PROGRAM"], "-p", "list.csv", *options],
            stdin=subprocess.PIPE, stdout=out) as program:
        program.stdin.write(table.encode())
        program.stdin.flush()
        deadline = time.time() + 120
        # No row shows how far --questions has read, but what's left of the table fits in the pipe.
        while "--questions" not in options and not has_printed_last_row():
            assert program.poll() is None and time.time() < deadline, "rows are held back"
            time.sleep(0.02)
        peak = peak_so_far(program.pid)
    assert program.returncode == 0
    return peak


def check(name, rows, first_row="", options=()):
    lines = [row.format(number) + "\n" for number, row in zip(range(LONG), itertools.cycle(rows))]
    tables = [f"town,n\n{first_row}\n{''.join(lines[:size])}{LAST_ROWS}" for size in (SHORT, LONG)]
    short, long = (peak_for(table, options) for table in tables)
    print(f"{name}: {short // 1000} kB, then {long // 1000} kB")
    assert long <= short + SLACK, name


if peak_so_far(os.getpid()) is None:
    with open(os.environ["SKIP_FILE"], "w") as file:
        file.write("this system doesn't report a process's peak memory")
    sys.exit()

with open("list.csv", "w") as file:
    file.write(LIST)
with open("answers.csv", "w") as file:
    file.write(ANSWERS)

# Each table repeats its rows, with the row's number in place of {}.
check("ties that never get a neighbor", ["Juarez,{}"])
check("ties among neighbors", ["Juarez,{}", "Madera,{}", "Palenque,{}", "Tepic,{}"])
check("towns that never repeat", ["Rancho {},1"])
check("headings", ["CHIAPAS,", "Juarez,{}", "NAYARIT,", "Tepic,{}"])
check("possible headings", ["Sonora,{}", "Sinaloa,{}"], first_row="JALISCO,")
check("blank lines behind ties", ["Juarez,{}"] + [""] * 999)
check("fields with line breaks", ['"Tepic","""{}""\n"'])
check("a stray quote", ["Tepic,{}"], first_row='"Tepic,1')
check("a stray quote above empty quoted fields", ['Tepic,""'], first_row='"Tepic,1')

DOUBTS = ["Juarez,{}", "Rancho {},1", "Palenke,{}", "Ejido {},1", "Tepik,{}"]
check("questions", DOUBTS, options=["--questions"])
check("answers", DOUBTS, options=["--answers", "answers.csv"])
check("questions and answers", DOUBTS, options=["--questions", "--answers", "answers.csv"])
