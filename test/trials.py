"""What the random_*.py scripts share: making a script from forms, running the built program, and trying seeds."""
import csv
import os
import random
import re
import subprocess
import sys
from pathlib import Path

SCRIPT = Path("feed.py")
PONDS = Path("ponds.csv")


def expand(form, choose, depth=2):
    """Fills in each <letter>. `choose(letter, depth)` returns a form for it, and the depth that's left for that."""
    def inner(match):
        chosen, left = choose(match[1], depth)
        return expand(chosen, choose, left)
    return re.sub(r"<(\w)>", inner, form)


def indented(lines):
    return ["    " + line for line in lines]


def original_function(script):
    """Returns the script's function `f`, for Python to run."""
    namespace = {}
    exec(script, namespace)
    return namespace["f"]


def run(script, inputs, ponds, *options):
    """Runs the built program. A pond has a value for each input, or None for a blank."""
    SCRIPT.write_text(script)
    with PONDS.open("w", newline="") as file:
        csv.writer(file).writerows([inputs, *ponds])
    return subprocess.run([os.environ["PROGRAM"], SCRIPT, PONDS, *options], capture_output=True, text=True)


def findings_in(report):
    """Returns what the program said of each pond, such as "agrees"."""
    return re.findall(r"(?m)^pond \d+ (.*?):", report)


def spreadsheet_functions(printed):
    """Returns the name of each spreadsheet function in the printed sheet."""
    return set(re.findall(r"([A-Z]+\d*)\(", printed))


def try_seeds(check, usual_count):
    """Returns what `check(rng)` gives for each seed. The command line may say how many to try."""
    results = []
    for seed in range(int(sys.argv[1]) if len(sys.argv) > 1 else usual_count):
        SCRIPT.write_text("")  # A failure mustn't show an earlier seed's script.
        try:
            results.append(check(random.Random(seed)))
        except Exception as error:
            error.add_note(f"seed {seed}\n{SCRIPT.read_text()}")
            raise
    return results
