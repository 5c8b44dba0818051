# Notes

## Rules that must always hold
1. No water crosses a sealed wall, even one that is a single cell thick or runs on a slant.
2. Results are shown as final only when inflow and outflow agree within the stated tolerance.
3. Ground cut off from all water is left without a reading, and all other ground has one.
4. The lines and figures that I see belong to the design that I see, and are what Darcy's law gives.
5. A design that I saved is never lost or changed unless I say so.
6. A design is called safe only when its results are final and all three checks are safe.
7. With the reservoir at the highest safe level the verdict is safe, and at every half meter above it isn't.
8. The export has every row of the comparison, with the same verdicts and figures that the comparison shows.
9. The program says "Exported" only when the whole file has been written.
10. An export never changes a file that's already there, unless it's empty or begins with the export's headings.
11. From 8 rows up, the comparison shows its warning and its last message, however many designs are saved.
12. With or without colors, a taller bar never stands for less push.

## Other rules

### The water and the checks
- **The section.** Its ends and the bedrock under it are sealed. The dam isn't painted, and stands on level ground. No water level is below the ground. The tailwater may be above the reservoir, and the water then runs the other way.
- **Drains.** A drain is gravel with a filter, and a pipe to the tailwater. What it takes counts as leakage, so one in the reservoir's bed leaks like a hole. Ground that's walled in with a drain reads the tailwater's level, and when the water runs the other way, drains feed it. The steepest gradient into a drain is shown and compared, but not judged.
- **Uplift** is the whole pressure on the base, including the tailwater's. A wall or slab that hangs from the base passes on the head at its foot, and a wall that stands on the bedrock passes on nothing. Any of the base that rests on cut-off ground is left out. The screen then says so, and sliding has no reading even if there's no thrust.
- **No exit.** If no water comes out at the surface, the board says "No exit gradient", and that check is safe.
- **Rounding.** An exit gradient that misses a limit by 10⁻¹² is on it, and so is a factor that misses a hundredth by one part in 10¹². A marginal gradient is printed as 0.334 to 0.999, so that the number and the word agree.
- **Heave's place.** Of the places within 0.01% of the least factor, the leftmost is named, and then the shallowest. The push and what's held down are that place's.
- **The highest safe level's half meters** count from the ground, so with the tailwater at 1.04 m the lowest that's tried is 1.5 m.

### The screen
- **The board** states the tolerance. It always shows the verdict, whole even at 60 columns, and plainer to see than the exit gradient's word. The hints beside the verdict are left out as far as it needs their room. The depth scale has four columns to itself, however narrow the terminal.
- **Colors.** A terminal with only 16 is drawn with none, since the soils are then told apart by their patterns.
- **Painting** soil leaves walls and drains in place, and removing them brings back the soil under them. The pen paints the cell where it's put down and each cell that it enters, but not the one that it leaves.
- **The page of working** takes the keys while it's open. Esc and q close it too.
- **The comparison's table** opens on the four figures, and at 80 columns shows 16 characters of a long name. In a short terminal the picture gives way first, and then rows of the table, which scrolls. The warning and the last message each have one line, and are cut where the terminal ends. Levels that differ by a centimeter, as a file can give them, are enough for the warning.
- **The mark for best** goes to the least of each of the four figures, and to the greatest heave, sliding and highest safe level. Designs within the tolerance of each other share it, and so does every ">100". An uplift that leaves out some of the base gets no mark, nor does a factor with no reading or a safe level of "none".

### The files
- **Unsaved work.** q asks only about the design that's on the board: if the file doesn't hold it at that moment, or can't be read. Ctrl-C doesn't ask. Nor does opening a design or starting a new one, since that can be undone. The title goes by the file as it was last seen, so it can lag behind another run's change.
- **A design's name** loses the spaces at its ends, and upper and lower case differ.
- **A damaged file of designs** is never written to. The program won't start on it: it names the file, says what's wrong, and exits with 1. A control character in that message is shown as `�`.
- **An export's rows** are those that the comparison has at that moment, even if another run has since changed the file of designs. Results that aren't final have an empty verdict, and "not final" for each figure.
- **An export's name** may lead out of the starting folder, by `..`, a full path or a link. `~` isn't expanded. The question starts empty each time, and clears the last message.
- **What an export replaces.** An earlier export with an added column or a byte-order mark is refused. Its headings may end in LF, CR LF, CR or the end of the file. A file that can't be read is refused too, and so is this run's file of designs by any name, even before it exists.
