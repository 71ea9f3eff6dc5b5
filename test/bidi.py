#!/usr/bin/env python3
# Lays out the reports of the built program, $PROGRAM, by Unicode's bidirectional rules. A name's
# own characters may change places, but nothing else on its line may. FriBidi does the layout.
import ctypes, ctypes.util, itertools, os, re, subprocess, sys, unicodedata

library = ctypes.util.find_library("fribidi")
if not library:
    with open(os.environ["SKIP_FILE"], "w") as reason:
        reason.write("FriBidi isn't installed")
    sys.exit()

fribidi = ctypes.CDLL(library)
LEFT_TO_RIGHT, BY_FIRST_LETTER = 0x110, 0x40  # How a viewer may choose a line's direction.


def places(line, direction):
    """Returns where each of the line's characters is shown."""
    codes = (ctypes.c_uint32 * len(line))(*map(ord, line))
    shown = (ctypes.c_int * len(line))()
    base = ctypes.byref(ctypes.c_uint32(direction))
    assert fribidi.fribidi_log2vis(codes, len(line), base, None, shown, None, None)
    return list(shown)


def check(site, names, *options):
    command = [os.environ["PROGRAM"], *options]
    run = subprocess.run(command, input=site, encoding="utf-8", stdout=subprocess.PIPE, check=True)
    any_name = re.compile("|".join(map(re.escape, sorted(names, key=len, reverse=True))))
    lines = run.stdout.split("\n")
    for line, direction in itertools.product(lines, (LEFT_TO_RIGHT, BY_FIRST_LETTER)):
        shown = places(line, direction)
        for name in any_name.finditer(line):
            shown[name.start() : name.end()] = sorted(shown[name.start() : name.end()])
        assert shown == list(range(len(line))), f"{line!a} is shown in another order"


# Hebrew and Arabic letters, an Arabic digit, a Hebrew vowel, and what might be put beside them.
pieces = ["\u05d0", "\u0634", "\u0663", "\u05b5", "A", "8", "(", ")", "%"]
names = ["".join(name) for size in (1, 2, 3) for name in itertools.product(pieces, repeat=size)]
for at in range(len(names)):
    a, b, receiver, candidate = chosen = [names[at - back] for back in (0, 1, 10, 91)]
    site = f"tx {a} 1000\ntx {b} 1300\nrx {receiver} 1 700\ntry {candidate} 1100 1 1000\n"
    check(site, chosen)
    check(site, chosen, "--rank")

# Each right-to-left letter and Arabic digit names a receiver. Two such characters are invisible.
characters = map(chr, range(sys.maxunicode + 1))
names = {c for c in characters if unicodedata.bidirectional(c) in ("R", "AL", "AN")}
names -= {"\u061c", "\u200f"}
site = "tx A 1000\ntry C 1100\n" + "".join(f"rx {name} 900 1000\n" for name in sorted(names))
check(site, names)
check(site, names, "--rank")
