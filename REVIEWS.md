# Reviews

## 2027-01-09, of ea086c3
I ran the built program in terminals from 1 by 1 to 300 by 90, and read the screens as text.

- I exported 1,000 random designs, with mixed soils, walls, slabs, drains and the water running either way, and checked each verdict and all seven figures against a solver of my own, written from README.md and NOTES.md. All agreed.
- I exported to folders, links, a hard link, a pipe, devices, odd and overlong names, and whole and damaged files of designs.
- I tried odd names for designs, deleting twice, two runs replacing the same design, and a file of designs that was removed or emptied while in use.

### Bug: an export destroys some damaged files of designs, without a word
**Input.** In an empty folder, type `pJJps`, Enter, `q`. Then put a note at the top of the file, under another name:

    (echo '// toe wall trials'; cat seepage.json) > old.json; rm seepage.json

Start again, and type `ce`, `old.json`, Enter.

**Right answer.** "Not exported: that file is for saved designs (old.json)", with the file unchanged. NOTES.md says that a damaged file of designs is never written to, and that an export doesn't replace "a damaged one that still looks as if it does" hold designs. Every design in this one is whole, and deleting one line would mend it.

**What it did.** It said "Exported 1 row to old.json.", and the file held only the CSV. The designs were gone.

The same happened to a file with a byte-order mark and one comma missing, one with that mark that was cut short, one saved as UTF-16, one that began with a merge conflict's marker, and one that had lost its first `{`. A file with only the mark, only the missing comma or only the cut was rightly refused. It takes both a damaged file and typing its name, so it will be rare.

### For the owner to decide
I saw each of these. README.md or NOTES.md allows it, or promises nothing else.

1. **An unsaved design can be dropped with no question.** After `pJJp`, `n`, `q`, the program ends and the drawing is lost. The only warning is the line after `n`, which says to press `u`. Ctrl-C doesn't ask either.
2. **"Safe" can be hopeful, and neither the screen nor the export says so.** `n`, Space, `j`, Space draws a 4 m wall at the toe, which is SAFE with an exit gradient of 0.274. README.md says that a 4 m pile's gradient is 21% low. If that holds here it's about 0.35, which is marginal.
3. **A steep gradient into a drain isn't judged.** One random design was "safe" with 1.724 into its drains, where 1 at the surface would fail.
4. **Names that look like formulas are exported as they are,** such as `=1+1` and `-2 m wall`. I had no spreadsheet to open them in. This is already an open question in NOTES.md.
5. **Names can't always be told apart in the comparison.** At 80 columns, `sheet pile at the toe, 10 m` and `sheet pile at the toe, 14 m` both read `sheet pile at th…`. At 60 columns every name is just `…`.

## 2027-01-09, a second review, of 4c23e2c
The code is as it was for the review above, so that one's bug is still open. I left the figures in the export alone, and ran the built program to look at the rest. I found no lost design, wrong figure or panic, and three small bugs in what's shown.

- I typed 24,000 random drawing keys, and saved 600 times on the way. Each saved design matched an editor of my own. Each time, a solver of my own agreed with the heads in the picture, the bars, the arrows' directions, `╳`, `▲`, `!`, the cursor's reading and the working for heave.
- I made 18,000 random moves among saving, replacing, opening, deleting, undoing and the dialogs, with stray keys. The file of designs held what it should at each of 300 looks.
- I named the file of designs by links, odd paths and a missing folder, and damaged it in 13 ways. I had eight runs save to it at once, killed 40 runs as they saved, and made a save too large to write. With 5,000 designs a save takes 2 s, and the program 1.1 GB.
- I tried true color, 256 colors and none, short terminals, pasting, odd key codes, escape codes in names, signals, and resizing while suspended. I read colors as codes, and not by eye. I ran as root, so I couldn't try a file that may not be written.

### Bug: in a short terminal, the comparison hides its warning and "Not exported"
**Input.** In an empty folder and a terminal of 80 by 12, such as half of a split window, type `s`, Enter nine times, and then `+c`. Then type `e`, `no/x.csv`, Enter.

**Right answer.** "The water levels differ…", since NOTES.md says that the comparison warns whenever they do. Then "Not exported:" and why, as the ticket asks. There's room for both if the table, which scrolls, shows two rows fewer.

**What it did.** It showed neither. The table took every row, with a `…` in the last corner. A good export showed no message either, so one that failed can't be told from one that worked. At 80 by 13 only the export's message is lost, and at 80 by 14 both show.

### Bug: without colors, no push on the base is drawn as the greatest push
**Input.** Start with `TERM=xterm` and no `COLORTERM`, or with `NO_COLOR=1`. Type `nHpJJJJp`, for a wall under the dam down to the bedrock.

**Right answer.** No bar over the wall, or a mark that can't be taken for one. The help says that the bars show the push, and NOTES.md that such a wall passes on nothing. In color it's right.

**What it did.** The base read `▇▇▇▇▇▇▇▇▇▇▇█▁▁▁▁▁▁▁▁`, with the tallest bar over the wall. After `nbHHhhhJJJJ` and Space, the uplift is 0 and the whole base is `█`, just as it is for 1962 kN with both waters at 10 m. The figures are right.

### Bug: the reason for refusing a damaged file is garbled
**Input.** Type `s`, Enter, `q`. In seepage.json, change `800` to `1200`, and start again.

**Right answer.** A reason that a trainee can read, since NOTES.md says that the program says what's wrong. If the file is damaged while the program runs, the screen gives its reason with plain quotes.

**What it did.** It printed this, which doesn't name the file either:

    seepage: that isn't a file of designs: "\x22designs[0].reservoir_cm\x22: must be 0 to 1000"

With `works` mistyped as `work`, it named `\x22designs[0].*\x22` in place of the word, and said that a newer version may have saved it.

### For the owner to decide
I saw each of these. README.md or NOTES.md allows it, or promises nothing else.

1. **A design can be unsafe below its "highest safe level".** Type `n`, lower the reservoir to 0 and raise the tailwater to 10 m. The exit gradient is 0.930, nearly boiling, but the highest safe level is 10.0 m, which the comparison marks as best. Only README.md says that levels below the tailwater aren't tried. The working says "The reservoir is tried at each half meter up to 10 m."
2. **A mistyped folder is found out only at the first save.** `tmp/main no/dams.json` starts with no warning, and `s` then says "Not saved". No other file can be chosen, so the drawing can be kept only by making that folder from outside.
3. **A drain in the reservoir's bed can take every flow line.** After `nHHHH6` and Space, no line passes under the dam, though the water that does makes the design marginal.
4. **The comparison can hide what differs between designs.** At 80 by 24 with nine saved, its picture stops at 16 m and can't be scrolled, so a deeper wall or layer isn't seen.
5. **Below 24 rows, the help and the working scroll only by Page Up and Page Down,** which nothing mentions. The arrows and `j` do nothing there, and the line that says how to close the page is out of sight.
