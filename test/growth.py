#!/usr/bin/env python3
# Runs long sites through the built program, $PROGRAM. Each takes a second or two if the work grows
# in step with its size, and minutes if it grows with the square.
import os, resource, subprocess

SIZE, CPU_SECONDS = 300_000, 30


def limit_cpu():
    resource.setrlimit(resource.RLIMIT_CPU, (CPU_SECONDS, CPU_SECONDS))


def census(case, lines, *options, exit_code=0):
    run = subprocess.run(
        [os.environ["PROGRAM"], *options],
        input="\n".join(lines),
        text=True,
        capture_output=True,
        preexec_fn=limit_cpu,
    )
    assert run.returncode >= 0, f"{case}: not done after {CPU_SECONDS} s of CPU time"
    assert run.returncode == exit_code, f"{case}: exit code {run.returncode}, {run.stderr}"
    return run.stdout + run.stderr


sweep = [f"rx R{index:06} {12_500 * index} {12_500 * index + 12_499}" for index in range(SIZE)]
report = census("many receivers", ["tx A 150000000"] + sweep)
assert report.count("\nReceiver ") == SIZE and report.count(": 1 product\n") == 7
