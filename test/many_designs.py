#!/usr/bin/env python3
"""Runs the built program on a large terminal with 1,000 saved designs, and a burst of drawing."""
import csv, fcntl, json, os, pty, random, select, struct, termios, time

dice = random.Random(1)


def picture(letters):
    return ["".join(dice.choices(letters, k=76)) for _ in range(12)]


designs = [
    {"name": f"trial {number}", "reservoir_cm": 1000, "tailwater_cm": 0,
     "dam": {"heel": 20, "toe": 55}, "soils": picture("gsmc"), "works": picture("." * 90 + "#" * 9 + "d")}
    for number in range(1000)
]
with open("many.json", "w") as file:
    json.dump({"designs": designs}, file)

damaged = "// trials\n" + json.dumps({"designs": designs})
with open("old.json", "w") as file:
    file.write(damaged)

os.mkdir("work")
pid, terminal = pty.fork()
if pid == 0:
    os.chdir("work")
    fcntl.ioctl(0, termios.TIOCSWINSZ, struct.pack("HHHH", 60, 240, 0, 0))
    os.execve(os.environ["PROGRAM"], ["seepage", "../many.json"], {"TERM": "xterm-256color"})


def press(keys, expected):
    start, output = time.monotonic(), b""
    os.write(terminal, keys.encode())
    while expected.encode() not in output:
        assert select.select([terminal], [], [], 60)[0], f"it didn't show {expected}"
        output += os.read(terminal, 1 << 16)
    assert b"not final" not in output.lower()
    print(f"{expected}: {time.monotonic() - start:.2f} s")


press("", "FINAL")
press("4p" + "Hj1Lk4" * 50 + "pslast\r", "Saved as last.")
press("f", "Highest safe level")
press("fc", "trial 8")
press("f", "factors of safety")
press("\x1b[F", "last")
press("kdy", "Deleted trial 999.")

# The built program's limits have to let a name lead out of the folder that it started in.
for name, message in [
    ("../all.csv", "Exported 1001 rows"),
    ("../all.csv", "Exported 1001 rows"),
    ("../many.json", "for saved designs"),
    ("../old.json", "isn't an earlier export"),
]:
    press("e", "comparison.csv")  # This clears the last message, so the next is sent whole.
    press(f"{name}\r", message)

os.write(terminal, b"q")

# It can't end while the terminal's buffer is full. Linux reports the end of the output as an error.
try:
    while os.read(terminal, 1 << 16):
        pass
except OSError:
    pass

_, status = os.waitpid(pid, 0)
assert status == 0
with open("many.json") as file:
    saved = json.load(file)["designs"]
assert saved[:999] == designs[:999] and [design["name"] for design in saved[999:]] == ["last"]

with open("old.json") as file:
    assert file.read() == damaged

with open("all.csv", newline="") as file:
    rows = list(csv.reader(file))
assert [row[0] for row in rows] == ["design", "(being drawn)"] + [design["name"] for design in saved]
assert all(len(row) == 11 and all(row) for row in rows)
