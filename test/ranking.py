#!/usr/bin/env python3
# Ranks 100 candidates for 24 transmitters and 24 receivers with the built program, $PROGRAM, on
# real threads. It checks the time, and compares some of them with a census that has each added.
import os, random, re, resource, subprocess

CANDIDATES, CENSUSES = 100, 20
rng = random.Random(1)


def channel():
    return 150_000_000 + 2_500 * rng.randrange(9_600)


def band():
    middle = channel()
    return f"{middle - 6_250} {middle + 6_250}"


def run(site, *options):
    """Returns the report, and the CPU time, which other work affects less than the clock's."""
    before = sum(resource.getrusage(resource.RUSAGE_CHILDREN)[:2])
    command = [os.environ["PROGRAM"], *options]
    done = subprocess.run(command, input=site, text=True, stdout=subprocess.PIPE, check=True)
    return done.stdout, sum(resource.getrusage(resource.RUSAGE_CHILDREN)[:2]) - before


def numbers(cells):
    return [int(cell.replace(",", "")) for cell in cells.split()]


def counts_by_receiver(census):
    rows = re.findall(r"^Receiver (\w+),.*\n  order .*\n  products (.*)$", census, re.M)
    return {name: numbers(cells) for name, cells in rows}


def sections(ranking):
    return {part.split(",")[0]: part for part in ranking.split("\nCandidate ")[1:]}


site = "".join(f"tx T{index} {channel()}\nrx R{index} {band()}\n" for index in range(24))
tries = {f"C{index}": (channel(), band() if index % 4 else "") for index in range(CANDIDATES)}
lines = [f"try {name} {hertz} {edges}\n" for name, (hertz, edges) in tries.items()]

# The censuses come before and after the ranking, in case the machine's speed drifts.
censuses = [run(site) for _ in range(CENSUSES // 2)]
ranking, ranking_seconds = run(site + "".join(lines), "--rank")
censuses += [run(site) for _ in range(CENSUSES // 2)]
allowed_seconds = sum(seconds for _, seconds in censuses) * CANDIDATES / CENSUSES
assert ranking_seconds < allowed_seconds, (ranking_seconds, allowed_seconds)

rows = re.findall(r"^ +(\d+)  (C\d+) (.*)$", ranking, re.M)
table = {name: numbers(cells) for _, name, cells in rows}
assert list(table) == sorted(tries, key=table.get) == list(sections(ranking))
for rank, name, _ in rows:
    assert int(rank) == 1 + sum(other < table[name] for other in table.values()), name

before = counts_by_receiver(censuses[0][0])
for name in ("C0", "C1", "C50", "C96", "C99"):
    hertz, edges = tries[name]
    census, _ = run(site + f"tx {name} {hertz}\n" + (f"rx {name} {edges}\n" if edges else ""))
    gains = [
        (receiver, [now - had for now, had in zip(counts, before.get(receiver, [0] * 8))])
        for receiver, counts in counts_by_receiver(census).items()
    ]
    printed = re.findall(r"^  in (\w+) (.*)$", sections(ranking)[name], re.M)
    assert [(receiver, numbers(cells)) for receiver, cells in printed] == gains, name
    assert table[name] == [sum(column) for column in zip(*dict(gains).values())], name

few = sections(run(site + "".join(lines[:3]), "--rank", "--tasks", "500")[0])
assert len(few) == 3 and few.items() <= sections(ranking).items(), "fewer candidates, other hits"
