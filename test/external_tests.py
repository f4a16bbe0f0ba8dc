#!/usr/bin/env python3
"""Times the built program, $PROGRAM, on a large module whose tests are in package x_test.

It starts in an empty folder. That module mustn't take much longer than its twin, whose tests are
in the packages themselves. The two run at once, so that a busy machine slows both alike.
"""
import os
import random
import subprocess
import sys
import time
from concurrent.futures import ThreadPoolExecutor
from pathlib import Path

PACKAGE_COUNT = 400
MAX_RATIO = 2.5


def write_module(folder, test_file):
    """Each package imports 5 of the 50 before it, and their names are in a random order."""
    rng = random.Random(1)
    names = [f"p{n}" for n in rng.sample(range(PACKAGE_COUNT), PACKAGE_COUNT)]
    Path(folder).mkdir()
    Path(folder, "go.mod").write_text("module m\ngo 1.23\n")
    for n, name in enumerate(names):
        imports = rng.sample(names[max(n - 50, 0):n], min(n, 5))
        Path(folder, name).mkdir()
        Path(folder, name, "a.go").write_text(
            f"package {name}\n" + "".join(f'import _ "m/{other}"\n' for other in imports)
            + "".join(f"func F{k}(n int) error {{ if n > {k} {{ return F0(n - 1) }}; return nil }}\n"
                      for k in range(100)))
        Path(folder, name, "a_test.go").write_text(test_file.replace("NAME", name))


def seconds(folder):
    start = time.monotonic()
    result = subprocess.run([os.environ["PROGRAM"], "--tests", folder], capture_output=True, text=True)
    assert result.stderr.startswith(f"errtrack: {PACKAGE_COUNT} findings in"), result.stderr
    return time.monotonic() - start


def main():
    os.environ["GOROOT"] = subprocess.check_output(["go", "env", "GOROOT"], text=True).strip()
    write_module("internal", 'package NAME; import "testing"; func TestF(*testing.T) { F0(1) }')
    write_module("external", 'package NAME_test; import ("testing"; "m/NAME")\n'
                 "func TestF(*testing.T) { NAME.F0(1) }")
    with ThreadPoolExecutor() as pool:
        internal, external = pool.map(seconds, ["internal", "external"])
    print(f"{internal:.1f} s with internal tests, and {external:.1f} s with external ones")
    if external > MAX_RATIO * internal:
        sys.exit("the external tests took too long")


main()
