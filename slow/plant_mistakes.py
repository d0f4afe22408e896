#!/usr/bin/env python3
"""Plants each mistake of mistakes.txt in a copy of the project, and fails if the tests miss one.

Run it from the project's top. Arguments keep only the mistakes whose heading has one of them, as in
`slow/plant_mistakes.py words.stet`.
"""
import re
import shutil
import subprocess
import sys
import tempfile
from concurrent.futures import ThreadPoolExecutor
from pathlib import Path
from subprocess import PIPE, STDOUT

AT_ONCE = 2
# With saved/ there, the compiler would refuse some mistakes before the tests could try them.
LEFT_BEHIND = shutil.ignore_patterns(".git", "saved", "tmp", "out", "dist", "node_modules")


def read_mistakes():
    for block in Path(__file__).with_name("mistakes.txt").read_text().strip().split("\n\n"):
        if not block.startswith("#"):
            heading, right, wrong = block.splitlines()
            yield heading, right.removeprefix("- "), wrong.removeprefix("+ ")


def run_tests(project, *files):
    return subprocess.run(
        ["stet", "test", *files], cwd=project, text=True, stdout=PIPE, stderr=STDOUT
    )


def run_likeliest_tests_first(project, file):
    for tests in [file.with_suffix(".tests"), Path("site/src/read_back.tests")]:
        if tests.exists() and (run := run_tests(project, tests)).returncode != 0:
            return run
    return run_tests(project)


def is_caught(mistake):
    heading, right, wrong = mistake
    file = Path("site/src", heading.split(":")[0])
    code = file.read_text()
    if code.count(right) != 1:
        print(f"OUT OF DATE  {heading}", flush=True)
        return False

    with tempfile.TemporaryDirectory() as folder:
        project = shutil.copytree(".", Path(folder, "project"), ignore=LEFT_BEHIND)
        (project / file).write_text(code.replace(right, wrong))
        run = run_likeliest_tests_first(project, file)

    # Only an `expect` counts, and not a test that ran out of time or code that doesn't compile.
    failed = re.findall(r"(\w+\.tests:\d+): failed.*\n +\| (?:expect |.* => )", run.stdout)
    if failed:
        print(f"caught  {heading} ({', '.join(failed[:3])})", flush=True)
    elif run.returncode == 0:
        print(f"MISSED  {heading}", flush=True)
    else:
        print(f"BROKEN  {heading}\n{run.stdout}", flush=True)
    return bool(failed)


def main():
    words = sys.argv[1:] or [""]
    mistakes = [each for each in read_mistakes() if any(word in each[0] for word in words)]
    clean = run_tests(".")
    if clean.returncode != 0:
        sys.exit(f"{clean.stdout}\nThe tests fail with nothing planted.")

    with ThreadPoolExecutor(AT_ONCE) as pool:
        caught = sum(pool.map(is_caught, mistakes))
    print(f"The tests caught {caught} of {len(mistakes)}.")
    sys.exit(caught < len(mistakes))


main()
