#!/usr/bin/env python3
# Runs the built program, $PROGRAM, over a real socket against the stand-in, filled to the size of a
# city. Two of its 50,000 records have 2,000 shifts each, and share half of them. Two are odd.
import collections
import os
import pathlib
import random
import shutil
import subprocess
import threading
import time

from stand_in import TOKEN, Center, Server, add, book, register, tables, work

VOLUNTEERS, DUPLICATES, SHIFTS = 50_000, 500, 2_000
rng = random.Random(1)


def word():
    return "".join(rng.choices("abcdefghijklmnopqrstuvwxyz", k=7)).title()


names = [f"{word()} {word()}" for _ in range(VOLUNTEERS - DUPLICATES)]
for number, name in enumerate(names):
    # A tenth have the same made-up birth date, so each of those is compared with all the others.
    register(name, phone=f"555{number:07}", birth_date=None if number % 10 else "1900-01-01")
twins = [register(names[n].upper(), phone=f"+1 555 {n:07}", email=f"{n}@example.org") for n in range(DUPLICATES)]
for shift in range(SHIFTS):
    work(1, shift, 120)
    work(twins[0], shift + SHIFTS // 2, 150)
add("certificates", volunteer=twins[0], void=False, course="First aid")
work(2, 1, 60)
work(twins[1], 1, 60, place="Park")
work(3, 1, -60)
tables["volunteers"][4]["updated"] = None


def run(*arguments, answers=""):
    settings = {"CENTER_URL": os.environ["URL"], "CENTER_TOKEN": TOKEN, "MERGE_ACCOUNTS": "merges"}
    started = time.monotonic()
    result = subprocess.run(
        [os.environ["PROGRAM"], *map(str, arguments)],
        env={**os.environ, **settings}, input=answers, stdout=subprocess.PIPE, text=True, check=True,
    )
    print(f"{arguments[0]} took {time.monotonic() - started:.1f} s")
    return result.stdout.splitlines()


def state():
    return {name: [{**row, "version": 0} for row in rows.values()] for name, rows in tables.items()}


server = Server(("127.0.0.1", int(os.environ["PORT"])), Center)
threading.Thread(target=server.serve_forever, daemon=True).start()

suggested = {int(line.split()[0]) for line in run("suggest")}
assert suggested == set(range(1, DUPLICATES + 1)) - {2, 3, 4}, suggested

before = state()
run("merge", 1, twins[0], "--keep", 1, answers="y\n")
for table in ["signups", "hours"]:
    counted = [row for row in tables[table].values() if row["volunteer"] in (1, twins[0]) and not row["void"]]
    assert collections.Counter((row["volunteer"], row["shift"]) for row in counted) == {
        (1, shift): 1 for shift in range(SHIFTS * 3 // 2)
    }
assert tables["volunteers"][1]["email"] == "0@example.org" and tables["volunteers"][twins[0]]["retired"]
assert run("history")[0].endswith("4001 moved, 2000 voided")

# The retired spare gets as many shifts again, half of which the survivor has.
for shift in range(SHIFTS):
    work(twins[0], shift + 2 * SHIFTS if shift % 2 else shift // 2, 180)
for table in ["signups", "hours"]:
    before[table] += state()[table][-SHIFTS:]
run("merge", 1, twins[0], "--yes")
counted = [row for row in tables["hours"].values() if row["volunteer"] in (1, twins[0]) and not row["void"]]
assert len(counted) == len({row["shift"] for row in counted if row["volunteer"] == 1}) == SHIFTS * 2
assert [line.split("), ")[-1] for line in run("history")] == ["8001 moved, 4000 voided"]

added = add("certificates", volunteer=1, void=False, course="CPR")
run("undo", 1, answers=f"{twins[0]}\n")
before["certificates"].append({**tables["certificates"][added], "version": 0, "volunteer": twins[0]})
assert state() == before

# Two people share all their bookings, and are merged by mistake. The spare's owner attends each shift,
# and books half of them again.
first, second, third = range(DUPLICATES + 1, DUPLICATES + 4)
other_signups = tables["signups"].copy()
kept = [book(first, shift) for shift in range(SHIFTS)]
doubles = [book(second, shift) for shift in range(SHIFTS)]
run("merge", first, second, "--keep", first, "--yes")
for number in kept:
    tables["signups"][number].update(attended=True, version=2)
again = [book(second, shift) for shift in range(0, SHIFTS, 2)]
book(second, SHIFTS)
book(third, SHIFTS, place="Park")
assert run("preview", first, third)[-1].startswith("These may be two people")
printed = collections.Counter(line.split()[0] for line in run("undo", 2, answers=f"{second}\n" * SHIFTS))
assert printed == {"Changed": SHIFTS, "Does": SHIFTS, "Not": len(again), "Merge": 1}, printed
for numbers, ending in [(kept, (second, False)), (doubles, (first, False)), (again, (second, True))]:
    assert {(tables["signups"][n]["volunteer"], tables["signups"][n]["void"]) for n in numbers} == {ending}
tables["signups"] = other_signups

# Triage marks a tenth of the pairs, skips a tenth and merges the rest. Each turn reads every account,
# so the large pair's is put aside, and that pair is merged last.
os.rename("merges", "earlier")
pairs = [(int(line.split()[0]), twins[int(line.split()[0]) - 1]) for line in run("suggest")]
skipped, marked = pairs[0::10], pairs[1::10]
answers = [
    "mark" if pair in marked else "skip" if pair in skipped else f"keep {pair[0]}\ntake phone={pair[1]}\nmerge"
    for pair in pairs
]
merged = [pair for pair in pairs if pair not in marked + skipped]
ending = run("triage", answers="\n".join(answers) + "\n")[-1]
assert ending == f"Merged {len(merged)}, marked {len(marked)}, skipped {len(skipped)}.", ending
assert all(tables["volunteers"][kept]["phone"] == tables["volunteers"][spare]["phone"] for kept, spare in merged)
assert {row["id"] for row in tables["volunteers"].values() if row["retired"]} == {spare for _, spare in merged}
assert run("marks") == [f"{first} and {second}" for first, second in marked]
assert [int(line.split()[0]) for line in run("suggest")] == [first for first, _ in skipped]
assert os.stat("merges/marks.json").st_mode & 0o077 == 0
assert run("triage", answers="keep 1\nmerge\nquit\n")[-1] == "Merged 1, marked 0, skipped 0."
assert tables["volunteers"][twins[0]]["retired"]

# Forgetting them all, along with what a killed save left, keeps nobody's details and needs no server.
listed = run("history")
shutil.copy("merges/1.json", f"merges/.{len(listed) + 1}.json.0123456789abcdef.saving~")
server.shutdown()
server.server_close()
assert run("forget", "--before", "9999-01-01", "--yes") == [*listed, f"Forgot {len(merged) + 1} merges."]
assert run("history") == ["No merges yet."] and len(run("marks")) == len(marked)
left = "".join(path.read_text() for path in pathlib.Path("merges").iterdir()).lower()
assert not any(detail.lower() in left for detail in [*names[:DUPLICATES], "example.org", "1900-", "Pantry", "CPR"])
assert all(path.stat().st_mode & 0o077 == 0 for path in pathlib.Path("merges").iterdir())
