#!/usr/bin/env python3
"""With --coverage, ten lots with 10,000 rows take at most three seconds, even if no bound crosses."""
import os
import random
import resource
import subprocess

MONTHS = (0, 6, 12, 24, 36)

noise = random.Random(1)
rows = ["lot,month,value"]
for lot in range(10):
    # Each lot has its own size, so that standing alone gives it its own degrees of freedom.
    for row in range(910 + 20 * lot):
        month = MONTHS[row % len(MONTHS)]
        rows.append(f"L{lot},{month},{100 + 0.1 * month + noise.gauss(0, 0.1 + 0.05 * lot):.3f}")
assert len(rows) - 1 == 10_000


def seconds_used():
    """The processor's time, since other tests run beside this one."""
    usage = resource.getrusage(resource.RUSAGE_CHILDREN)
    return usage.ru_utime + usage.ru_stime


command = [os.environ["PROGRAM"], *"- --limit 1.5 --coverage 0.9999 --confidence 0.9999".split()]
for options in ([], ["--scatter-alpha", "0.05"]):
    start = seconds_used()
    svg = subprocess.check_output(command + options, input="\n".join(rows), encoding="utf-8")
    seconds = seconds_used() - start
    assert "First crossing: none within 200 years" in svg
    assert ("Not pooled: each lot alone" in svg) == bool(options)
    assert seconds <= 3, f"{options} took {seconds:.1f} s"
