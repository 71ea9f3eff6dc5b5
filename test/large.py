#!/usr/bin/env python3
# Runs a site of three dozen transmitters through the built program, $PROGRAM, on real threads. It
# checks the counts by another method, which multiplies polynomials and enumerates no products.
import collections, itertools, math, os, random, re, subprocess

MAX_ORDER, LISTED = 7, 3000
BASE, RASTER, CHANNELS = 150_000_000, 12_500, 60


def vectors_by_order(carriers):
    """For each order, maps a signed frequency to how many vectors have it."""
    counts = [collections.Counter() for _ in range(MAX_ORDER + 1)]
    counts[0][0] = 1
    for hertz in carriers:
        for order in reversed(range(MAX_ORDER)):
            for size in range(1, MAX_ORDER - order + 1):
                target = counts[order + size]
                for total, count in counts[order].items():
                    target[total + size * hertz] += count
                    target[total - size * hertz] += count
    return counts


def is_heard(total, bands):
    # Of a vector and its negation, just one has a positive frequency.
    return total > 0 and any(low <= total <= high for low, high in bands)


def landings(counts, bands):
    return [
        sum(count for total, count in by_total.items() if is_heard(total, bands))
        for by_total in counts[1:]
    ]


def ranking(counts, bands):
    """Yields the order and the frequency of each product that lands, lowest first."""
    for order, by_total in enumerate(counts):
        for total in sorted(total for total in by_total if is_heard(total, bands)):
            yield from itertools.repeat((order, total), by_total[total])


def listed(section, carriers):
    """Works out each printed formula, and returns the orders and frequencies, which must match."""
    found, vectors = [], set()
    for order, hertz, formula in re.findall(r"^  order (\d) +([\d,]+) Hz  (.*)$", section, re.M):
        vector = [0] * len(carriers)
        for sign, size, carrier in re.findall(r"([+-]) (?:(\d)\*)?T(\d+)", "+ " + formula):
            vector[int(carrier)] += int(sign + (size or "1"))
        total = sum(n * carrier for n, carrier in zip(vector, carriers))
        assert (sum(map(abs, vector)), f"{total:,}") == (int(order), hertz), formula
        assert tuple(vector) not in vectors, f"{formula} is listed twice"
        vectors.add(tuple(vector))
        found.append((int(order), total))
    return found


def row(section, label):
    cells = re.search(rf"^  {label} (.*)$", section, re.M).group(1).split()
    return [int(cell.replace(",", "")) for cell in cells]


def census(site, tasks):
    command = [os.environ["PROGRAM"], "--tasks", str(tasks), "--list", str(LISTED)]
    return subprocess.run(command, input=site, text=True, stdout=subprocess.PIPE, check=True).stdout


carriers = [BASE + RASTER * channel for channel in random.Random(1).sample(range(CHANNELS), 36)]
channels = [(0, RASTER), (BASE, BASE), (BASE, BASE + 2 * RASTER), (3 * BASE, 3 * BASE + 9 * RASTER)]

# The last receiver scans all of the others' channels, two of which overlap.
receivers = [[channel] for channel in channels] + [channels[::-1]]
site = "".join(f"tx T{index} {hertz}\n" for index, hertz in enumerate(carriers))
for index, bands in enumerate(receivers):
    site += f"rx R{index} " + " ".join(f"{low} {high}" for low, high in bands) + "\n"

report = census(site, 4)
assert census(site, 500) == report, "500 tasks give another report"

heading, *sections = report.split("Receiver ")
vectors = sum(
    2**size * math.comb(len(carriers), size) * math.comb(MAX_ORDER, size)
    for size in range(1, MAX_ORDER + 1)
)
assert heading.startswith(f"Examined {vectors // 2:,} products"), heading
assert len(sections) == len(receivers)

with_all = vectors_by_order(carriers)
without = {off: vectors_by_order(carriers[:off] + carriers[off + 1 :]) for off in (0, 17, 35)}
for section, bands in zip(sections, receivers):
    expected = landings(with_all, bands)
    assert row(section, "products") == expected + [sum(expected)], (section, expected)
    assert listed(section, carriers) == list(itertools.islice(ranking(with_all, bands), LISTED))
    assert f"\n  and {sum(expected) - LISTED:,} more\n" in section, bands
    for off, counts in without.items():
        gone = [a - b for a, b in zip(expected, landings(counts, bands))]
        assert row(section, f"with T{off}") == gone + [sum(gone)], (bands, off, gone)
