#!/usr/bin/env python3
# Adds functions to a copy of store.stet that would wipe the held meetings, each with a button, and
# expects the claims in app.stet to refuse every one.
import shutil
import subprocess
import sys
import tempfile
from pathlib import Path

WIPES = {
    "through_save": "save(council => council.meetings = Meetings())",
    "through_slot_set": "@slot.set(wiped())",
    "through_slot_change": "@slot.change(saved => saved.council.meetings = Meetings())",
    "through_storage": "_ = Storage.set(:unsent, slot_key, json.encode(wiped()))",
    "through_undo": "@history.record(wiped())\n  step_back()",
}
HARMLESS = {"harmless": 'change(council => council.name = "Renamed")'}

WIPED = """
fn wiped() -> Saved {
  var saved = copy @slot.value
  saved.council.meetings = meetings.Meetings()
  saved
}
"""


def replace(path, old, new):
    text = path.read_text()
    assert old in text, f"{path.name} no longer has {old!r}"
    path.write_text(text.replace(old, new, 1))


def check_with(project, name, body):
    shutil.copytree("site/src", project / "site/src", dirs_exist_ok=True)
    store = project / "site/src/store.stet"
    body = body.replace("Meetings()", "meetings.Meetings()")
    helper = WIPED if "wiped()" in body else ""
    store.write_text(store.read_text() + helper + f"\npub fn {name}() {{\n  {body}\n}}\n")
    button = f'<button on.click={{store.{name}()}}>"Clear old meetings"</button>\n    '
    replace(project / "site/src/ui/backup.stet", "<NewCouncil label", button + "<NewCouncil label")
    run = subprocess.run(["stet", "check"], cwd=project, capture_output=True, text=True)
    return run.returncode == 0, run.stdout + run.stderr


problems = []
with tempfile.TemporaryDirectory() as folder:
    project = Path(folder)
    shutil.copy("package.stet", project)
    shutil.copytree("saved", project / "saved")
    shutil.copytree("site", project / "site", ignore=shutil.ignore_patterns("dist", "node_modules"))
    for name, body in {**HARMLESS, **WIPES}.items():
        has_passed, report = check_with(project, name, body)
        is_refused = not has_passed and "never uses" in report and name in report
        if not (has_passed if name in HARMLESS else is_refused):
            problems.append(f"{name} got the wrong verdict:\n{report}")

sys.exit("\n".join(problems) or 0)
