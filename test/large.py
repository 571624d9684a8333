#!/usr/bin/env python3
"""Runs a study far larger than a real one through the built program, and parses its SVG as XML."""
import os
import random
import subprocess
from xml.etree import ElementTree

LOTS, REPLICATES, MONTHS = 200, 60, (0, 3, 6, 9, 12, 18, 24, 36)
WEAK_LOT = 137

noise = random.Random(1)
rows = ["lot,month,value"]
for lot in range(LOTS):
    # The weak lot's mean reaches 1.5 at month 20.5.
    loss = 1.5 / 20.5 if lot == WEAK_LOT else 0.02
    for month in MONTHS * REPLICATES:
        rows.append(f"<{lot}> & co,{month},{3 - loss * month + noise.gauss(0, 0.1):.3f}")

command = [os.environ["PROGRAM"], "-", "--limit", "1.5"]
svg = subprocess.run(command, input="\n".join(rows).encode(), stdout=subprocess.PIPE, check=True)
page = ElementTree.fromstring(svg.stdout)
texts = [element.text for element in page.findall(".//{*}text")]
assert "Shelf life: 20 months" in texts
assert f"<{WEAK_LOT}> & co (worst lot)" in texts
assert len(page.findall(".//{*}g[@class='measurements']/*")) == 2 * (len(rows) - 1)
