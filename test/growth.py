#!/usr/bin/env python3
# Runs long sites through the built program, $PROGRAM. Each takes a second or two if the work grows
# in step with its size, and minutes if it grows with the square.
import os, resource, subprocess

SIZE, CPU_SECONDS = 300_000, 30


def limit_cpu():
    resource.setrlimit(resource.RLIMIT_CPU, (CPU_SECONDS, CPU_SECONDS))


def census(case, lines, *options, exit_code=0):
    run = subprocess.run(
        [os.environ["PROGRAM"], *options],
        input="\n".join(lines),
        text=True,
        capture_output=True,
        preexec_fn=limit_cpu,
    )
    assert run.returncode >= 0, f"{case}: not done after {CPU_SECONDS} s of CPU time"
    assert run.returncode == exit_code, f"{case}: exit code {run.returncode}, {run.stderr}"
    return run.stdout + run.stderr


# The wrong line comes after all the names have been checked, and spares us the census.
transmitters = [f"tx T{index:06} {index + 1}" for index in range(SIZE)]
assert f"line {SIZE + 1}:" in census("many transmitters", transmitters + ["tx"], exit_code=1)

sweep = [f"rx R{index:06} {12_500 * index} {12_500 * index + 12_499}" for index in range(SIZE)]
report = census("many receivers", ["tx A 150000000"] + sweep)
assert report.count("\nReceiver ") == SIZE and report.count(": 1 product\n") == 7

alike = [f"rx R{index:06} 0 1000000000" for index in range(SIZE)]
report = census("many receivers of one band", ["tx A 1000000000"] + alike)
assert report.count(" Hz  A\n") == SIZE

channels = " ".join(f"{12_500 * index} {12_500 * index + 6_000}" for index in reversed(range(SIZE)))
report = census("many passbands", ["tx A 150000000", f"rx R {channels}"])
assert report.count(" Hz and ") == SIZE - 1 and " Hz: 7 products\n" in report

assert " of 1 transmitter," in census("many comments", ["# Unused", ""] * SIZE + ["tx A 1"])

name = "A" * 10 * SIZE
assert f" Hz  2*{name}\n" in census("a long name", [f"tx {name} 1  # {name}", "rx R 2 2"])

# These eleven carriers make nearly 400,000 products, whose frequencies often tie.
crowd = [f"tx T{index} {1000 + index}" for index in range(11)] + ["rx R 1 10000"]
assert census("a long list", crowd, "--list", str(SIZE)).count(" Hz  ") == SIZE

# Each of those products is in every one of these passbands, and counts once.
nested = " ".join(f"0 {10_000 + index}" for index in range(SIZE))
overlapping = census("many overlapping passbands", crowd[:-1] + [f"rx R {nested}"])
assert overlapping.split(" Hz: ")[1] == census("one passband", crowd).split(" Hz: ")[1]

# The last line is wrong here too.
repeaters = [f"try C{index:06} {index + 1} {index} {index + 1000}" for index in range(SIZE)]
assert f"line {SIZE + 1}:" in census("many candidates", repeaters + ["try"], exit_code=1)

# Each repeater hears only its own carrier, so all but the last share a rank.
repeaters = [f"try C{hertz} {hertz} {hertz} {hertz}" for hertz in range(1001, 1000 + SIZE // 10)]
ranking = census("many ranked", repeaters + ["try Last 1000 1000 2000"], "--rank")
assert ranking.count(": 1 new hit\n") == len(repeaters) and "\n  30,000  Last " in ranking
