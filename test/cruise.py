#!/usr/bin/env python3
# Sends a whole cruise through the built program, $PROGRAM, in mail that Python's library writes.
# To try a larger one, pass the number of casts, of parts in each, and of samples in each part.
import os
import random
import re
import subprocess
import sys
import time
import zlib
from email.message import EmailMessage

CASTS, PARTS, LINES = map(int, sys.argv[1:] or [100, 40, 150])
SAMPLES = PARTS * LINES
STEP = 6000 / SAMPLES  # dbar
rng = random.Random(1)


# This stays shallow, since water at a steady 20 degrees passes the threshold by itself at 620 dbar.
def first_cold_sample(cast):
    return SAMPLES // 100 + cast % 100


def email(cast, part):
    text = "".join(
        f"{i * STEP:.3f},{20 if i < first_cold_sample(cast) else 10},35\n"
        for i in range((part - 1) * LINES, part * LINES)
    )
    chunk = f"# lines={LINES} crc32={zlib.crc32(text.encode()):08x}\n{text}"
    message = EmailMessage()
    message["Subject"] = f"R/V Pétrel: cast {cast}, part {part} of {PARTS}"
    encoding = rng.choice(["7bit", "quoted-printable", "attachment"])
    if encoding == "attachment":
        message.set_content("The data is attached.")
        message.add_attachment(chunk.encode(), "application", "octet-stream", filename="ctd.dat")
    else:
        message.set_content(chunk + "-- \nSent by satellite\n", cte=encoding)
    return b"From ship@example.org Thu Jan  7 06:00:00 2027\n" + message.as_bytes() + b"\n"


def run(*arguments):
    start = time.monotonic()
    output = subprocess.check_output([os.environ["PROGRAM"], *arguments], text=True)
    print(f"{arguments[0]} took {time.monotonic() - start:.2f} s")
    return output.splitlines()


def read(day, parts):
    rng.shuffle(parts)
    with open(day, "wb") as mailbox:
        mailbox.writelines(email(*part) for part in parts)
    return run("read", "cruise", day)


casts = range(1, CASTS + 1)
lost = {cast: rng.randint(1, PARTS) for cast in casts}
monday = [(cast, part) for cast in casts for part in range(1, PARTS + 1) if part != lost[cast]]
assert read("monday", monday) == [
    f"cast {cast}: held: missing part {lost[cast]} of {PARTS}" for cast in casts
]

report = read("tuesday", list(lost.items()) + monday[::10])
assert run("status", "cruise") == report and len(report) == CASTS
assert run("status", "cruise", "--clean") == report
from_top = run("status", "cruise", "--near-surface", "top")
assert from_top == [re.sub(r"from \S+ m", "from 0.000 m", line) for line in report]
for cast, line in zip(casts, report):
    with open(f"cruise/profiles/{cast}.csv") as profile:
        rows = [row.split(",") for row in profile][1:]
    assert [row[0] for row in rows] == [f"{i * STEP:.3f}" for i in range(SAMPLES)]
    depth = rows[first_cold_sample(cast)][1]
    assert line.startswith(f"cast {cast}: mixed-layer depth {depth} m "), line

# The last cast again, as it came off the instrument: a soak, a fill value, a spike and an upcast.
down = [f"{i * STEP:.3f},{20 if i < first_cold_sample(CASTS) else 10},35" for i in range(SAMPLES)]
flaws = ["-999,-999,-999", f"{STEP * 1.5:.3f},20,36", down[1]]
raw = ["0,22,0.01", "5,20,34", "10,20,34"] + down[:2] + flaws + down[2:] + down[::-1]
text = "".join(f"{line}\n" for line in raw)
with open("wednesday", "w") as mailbox:
    mailbox.write(f"From ship Thu Jan  7 06:00:00 2027\nSubject: cast {CASTS + 1} part 1 of 1\n\n")
    mailbox.write(f"# lines={len(raw)} crc32={zlib.crc32(text.encode()):08x}\n{text}")

counts = f"1 bad, 1 air, {SAMPLES:,} upcast, 2 soak, 1 heave, 1 spike"
assert run("read", "cruise", "wednesday", "--clean") == [
    f"cast {CASTS + 1}: {report[-1].partition(': ')[2]}; left out {counts}"
]
with open(f"cruise/profiles/{CASTS}.csv") as profile:
    saved = profile.read().splitlines()
assert run("profile", "cruise", str(CASTS)) == saved
assert run("profile", "cruise", str(CASTS + 1), "--clean") == saved
