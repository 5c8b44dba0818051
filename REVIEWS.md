# Reviews

## 2027-01-09, of ea086c3
I ran the built program in terminals from 1 by 1 to 300 by 90, and read the screens as text.

- I exported 1,000 random designs, with mixed soils, walls, slabs, drains and the water running either way, and checked each verdict and all seven figures against a solver of my own, written from README.md and NOTES.md. All agreed.
- I exported to folders, links, a hard link, a pipe, devices, odd and overlong names, and whole and damaged files of designs.
- I tried odd names for designs, deleting twice, two runs replacing the same design, and a file of designs that was removed or emptied while in use.

### Bug: an export destroys some damaged files of designs, without a word
**Input.** In an empty folder, type `pJJps`, Enter, `q`. Then put a note at the top of the file, under another name:

    (echo '// toe wall trials'; cat seepage.json) > old.json; rm seepage.json

Start again, and type `ce`, `old.json`, Enter.

**Right answer.** "Not exported: that file is for saved designs (old.json)", with the file unchanged. NOTES.md says that a damaged file of designs is never written to, and that an export doesn't replace "a damaged one that still looks as if it does" hold designs. Every design in this one is whole, and deleting one line would mend it.

**What it did.** It said "Exported 1 row to old.json.", and the file held only the CSV. The designs were gone.

The same happened to a file with a byte-order mark and one comma missing, one with that mark that was cut short, one saved as UTF-16, one that began with a merge conflict's marker, and one that had lost its first `{`. A file with only the mark, only the missing comma or only the cut was rightly refused. It takes both a damaged file and typing its name, so it will be rare.

### For the owner to decide
I saw each of these. README.md or NOTES.md allows it, or promises nothing else.

1. **An unsaved design can be dropped with no question.** After `pJJp`, `n`, `q`, the program ends and the drawing is lost. The only warning is the line after `n`, which says to press `u`. Ctrl-C doesn't ask either.
2. **"Safe" can be hopeful, and neither the screen nor the export says so.** `n`, Space, `j`, Space draws a 4 m wall at the toe, which is SAFE with an exit gradient of 0.274. README.md says that a 4 m pile's gradient is 21% low. If that holds here it's about 0.35, which is marginal.
3. **A steep gradient into a drain isn't judged.** One random design was "safe" with 1.724 into its drains, where 1 at the surface would fail.
4. **Names that look like formulas are exported as they are,** such as `=1+1` and `-2 m wall`. I had no spreadsheet to open them in. This is already an open question in NOTES.md.
5. **Names can't always be told apart in the comparison.** At 80 columns, `sheet pile at the toe, 10 m` and `sheet pile at the toe, 14 m` both read `sheet pile at th…`. At 60 columns every name is just `…`.
