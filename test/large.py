#!/usr/bin/env python3
# Runs the built program on a shuffled card whose counter wraps, killing it now and then, and checks
# every set against how it was shot. The number of views may be given as an argument.
import os
import random
import shutil
import subprocess
import sys
from datetime import datetime, timedelta
from pathlib import Path

VIEWS = int(sys.argv[1]) if len(sys.argv) > 1 else 1200
VIEWS_PER_BOOKING = 30
PLAIN = dict(normal="0", dark="-2", bright="+2")  # These records have no bracket line.
FIVE = dict(normal="0", dark2="-4", dark="-2", bright="+2", bright2="+4")
SEVEN = dict(**FIVE, dark3="-6", bright3="+6")
NINE = dict(**SEVEN, dark4="-8", bright4="+8")
ABOVE_ZERO = dict(dark="-4/3", normal="2/3", bright="8/3")
GIVEN = dict(NINE)  # Nor have these, whose camera gets its bracket from the option.
OPTION = ["--bracket", f"b={' '.join(GIVEN.values())}"]
STYLES = [PLAIN, FIVE, PLAIN, SEVEN, PLAIN, NINE, PLAIN, ABOVE_ZERO, GIVEN]
COMMAND = [os.environ["PROGRAM"], *"--inbox in --calendar bookings.csv --out out".split()]
COMMAND += ["--once", "--settle", "0s"]
rng = random.Random(1)


def shoot():
    """Returns the calendar, the card's files, the complete sets and the number abandoned."""
    calendar, files, complete, abandoned = ["booking,camera,start,end,editor"], [], [], 0
    frames = 9900
    for view in range(VIEWS):
        booking, minute = divmod(view, VIEWS_PER_BOOKING)
        start = datetime(2027, 1, 8) + timedelta(hours=2 * booking)
        style, pixels = STYLES[booking % len(STYLES)], {}
        camera = "b" if style is GIVEN else "a"
        if minute == 0:
            end = start + timedelta(hours=1)
            calendar.append(f"b{booking},{camera},{start}Z,{end}Z,e{booking % 3}")
        size = rng.randrange(1, len(style)) if rng.random() < 0.1 else len(style)
        for second, (name, stops) in enumerate(list(style.items())[:size]):
            folder, counter = 100 + frames // 9999, frames % 9999 + 1
            frames += 1
            time = start + timedelta(minutes=minute, seconds=second)
            record = f"camera: {camera}\ncounter: {counter}\ntime: {time}Z\nexposure: {stops}\n"
            if style is not PLAIN and style is not GIVEN:
                record += f"bracket: {' '.join(style.values())}\n"
            pixels[name] = f"frame {frames}"
            stem = f"{folder}/IMG_{counter:04}"
            files += [(f"{stem}.CR3", pixels[name]), (f"{stem}.txt", record)]
        if size == len(style):
            complete.append((f"b{booking}", sorted(pixels.items())))
        else:
            abandoned += 1
    return "\n".join(calendar), files, complete, abandoned


def upload(files):
    for name, text in files:
        path = Path("in/card", name)
        path.parent.mkdir(parents=True, exist_ok=True)
        path.write_text(text)


def run(option=OPTION, timeout=None):
    result = subprocess.run(COMMAND + option, capture_output=True, text=True, timeout=timeout)
    assert result.returncode == 0, result.stderr
    return result.stderr


calendar, files, complete, abandoned = shoot()
Path("bookings.csv").write_text(calendar)
rng.shuffle(files)
for part in range(5):
    upload(files[part::5])
    try:
        run(timeout=rng.uniform(0.05, 1.5))
    except subprocess.TimeoutExpired:
        pass  # It was killed, as intended.
run()

delivered = [
    (folder.parent.name, sorted((image.stem, image.read_text()) for image in folder.glob("*.cr3")))
    for folder in Path("out/editors").glob("*/*/*")
]
assert sorted(delivered) == sorted(complete)
assert len(Path("out/incomplete.txt").read_text().splitlines()) == abandoned
assert Path("out/problems.txt").read_text() == ""

shutil.copytree("in/card", "in/again")
assert run() == ""

shutil.copytree("in/card", "in/next week")
assert run(["--bracket", "b=-2 0 +2"]) == ""
assert Path("out/problems.txt").read_text() == ""
