#!/usr/bin/env python3
# Runs README.md's example with the built program, $PROGRAM, and expects the output that it shows.
import os
import re
import shutil
import subprocess
from pathlib import Path

project = Path(__file__).resolve().parent.parent
shutil.copytree(project / "example", "example")
Path("tmp").mkdir()
Path("tmp/main").symlink_to(Path(os.environ["PROGRAM"]).resolve())

readme = (project / "README.md").read_text(encoding="utf-8")
session = "".join(re.findall(r"^```console\n(.*?)^```$", readme, re.MULTILINE | re.DOTALL))
exit_codes = []
for step in re.split(r"^\$ ", session, flags=re.MULTILINE)[1:]:
    command, shown = step.split("\n", 1)
    outcome = subprocess.run(command.encode(), shell=True, capture_output=True, encoding="utf-8")
    assert (outcome.stdout, outcome.stderr) == (shown, ""), outcome
    if command.startswith("tmp/main"):
        exit_codes.append(outcome.returncode)

# The preview has a blocked edition, and staging and the check have none.
assert exit_codes == [1, 0, 0], exit_codes
