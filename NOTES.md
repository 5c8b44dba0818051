# Notes

## Open questions about the spec
- **May an export replace an earlier one whose first line has been changed a little?** One with a
  column added after `highest_safe_level_m`, or a byte-order mark before `design`, is refused, since
  those aren't exactly the export's headings. The alternative is to replace it, and lose
  what was added.

## Rules that must always hold
1. No water crosses a sealed wall, even one that is a single cell thick or runs on a slant.
2. Results are shown as final only when inflow and outflow agree within the stated tolerance.
3. Ground cut off from all water is left without a reading, and all other ground has one.
4. The lines and figures that I see belong to the design that I see, and are what Darcy's law gives.
5. A design that I saved is never lost or changed unless I say so.
6. A design is called safe only when its results are final and all three checks are safe.
7. With the reservoir at the highest safe level the verdict is safe, and at every half meter above it isn't.
8. The export has every row of the comparison, with the same verdicts and figures that the comparison shows.
9. The program says "Exported" only when the whole file has been written.
10. An export never changes a file that's already there, unless it's empty or begins with the export's headings.
11. From 8 rows up, the comparison shows its warning and its last message, however many designs are saved.
12. With or without colors, a taller bar never stands for less push.

## Other rules
- The stated tolerance is 0.01%, and the screen states it.
- The dam isn't painted. It's sealed and stands on level ground, and no water level is below the ground.
- Every drain is piped to the tailwater. What it takes counts as leakage, and ground that is walled in with a drain reads the tailwater's level.
- A drain has a filter, so the exit gradient is the steepest at the ground's surface. The steepest into a drain is shown and compared, but not judged.
- The ends of the section and the bedrock under it are sealed.
- The tailwater may be set above the reservoir. The water then runs the other way, and drains feed it.
- A drain is gravel with a pipe in it. One in the reservoir's bed is a hole in that bed, and leaks like one.
- Uplift is the whole pressure on the base, including the tailwater's. A wall or slab that hangs from the base passes on the head at its foot, and a wall that stands on the bedrock passes on nothing.
- Any of the base that rests on cut-off ground is left out of the uplift, and the screen says so.
- An exit gradient that misses a limit only by rounding (10⁻¹²) is on it. A marginal one is printed as 0.334 to 0.999, so that the number and the word agree. If no water comes out, the board says "No exit gradient", and that check is safe.
- Of the places within 0.01% of the least heave factor, the leftmost is named, and then the shallowest. The push and what's held down are that place's.
- If the uplift leaves out any of the base, sliding has no reading, even with no thrust.
- A factor that misses a hundredth only by rounding (one part in 10¹²) is on it.
- The highest safe level's half meters count from the ground, so with the tailwater at 1.04 m the lowest that's tried is 1.5 m.
- The board always shows the verdict, whole even at 60 columns, and plainer to see than the exit gradient's word. The hints beside it are left out as far as it needs their room.
- The depth scale has four columns to itself, however narrow the terminal.
- The page of working takes the keys while it's open. Esc and q close it too.
- Painting soil leaves walls and drains in place, and removing them brings back the soil under them.
- The pen paints the cell where it's put down and each cell that it enters, but not the one that it leaves.
- q asks before it drops a design that the file doesn't hold at that moment, or if the file can't be read. Ctrl-C doesn't ask.
- The title goes by the file as it was last seen, so it can lag behind another run's change.
- Names lose the spaces at their ends, and upper and lower case differ.
- A damaged file of designs is never written to. The program won't start on it: it names the file, says what's wrong, and exits with 1. A control character in that message is shown as `�`.
- Every row of the comparison shows its verdict. It opens on the four figures, where the least is best, and f swaps them for heave, sliding and the highest safe level, where the greatest is.
- Designs within the tolerance of each other share the mark for best, and so does every ">100". An uplift that leaves out some of the base gets no mark, nor does a factor with no reading or a safe level of "none".
- At 80 columns the comparison's table shows 16 characters of a long name. The warning and the last message each have one line, and are cut where the terminal ends.
- In a short terminal the comparison gives up its picture first, and then rows of its table, which scrolls to keep the selected one in sight.
- The comparison warns whenever its designs' water levels differ, even by the centimeter that a file can give.
- The export has the rows that the comparison has at that moment, even if another run has since changed the file of designs. Results that aren't final have an empty verdict, and "not final" for each figure.
- The export's name may lead out of the starting folder, by `..`, a full path or a link. `~` isn't expanded. The question starts empty each time, and clears the last message.
- An export never goes to this run's file of designs, by any name, even before that exists. Nor does it replace a file that can't be read. The headings of an earlier export may end in LF, CR LF, CR or the end of the file.
- Opening a design, or starting a new one, is a change that can be undone. So it doesn't ask first, and q asks only about the design that's on the board.
- A terminal with only 16 colors is drawn with none, since the soils are then told apart by their patterns.
