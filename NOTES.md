# Notes

## Open questions about the spec
- **What is "the stated tolerance"?** The spec gives none. It is 0.01%, and the screen states it.
- **Where does a drain lead?** Here every drain is piped to the tailwater, the water downstream of
  the dam. So what it takes counts as leakage, and ground that is walled in with a drain isn't cut
  off: it reads the tailwater's level.
- **Does water "come out" in a drain?** A drain is taken to have a filter that holds the soil back.
  So the exit gradient is the steepest at the ground's surface, and the steepest into a drain is
  shown and compared beside it.
- **Is the dam itself painted?** No. Its heel and toe can be moved, but it's sealed and stands on
  level ground, since the spec is about the water under it. So there's no seepage through an earth
  dam, and no water level below the ground.
- **Should "safe" allow for the coarse grid, and for heave?** It doesn't. The exit gradient reads up
  to 34% low beside a 2 m wall, and only the top cell is judged: clay under a skin of sand (`j4r`)
  reads 0.001, safe. The alternative is a finer grid at the toe, and a check of buried layers.
- **Should q ask about unsaved work that only undo can reach?** It doesn't, so `n` and then `q` drops
  it after a one-line notice. Nor does Ctrl-C ask. The alternative is to ask at `n` and at opening.
- **Should the comparison show a long name whole?** At 80 columns it shows 16 characters of one, so
  two names that start alike look the same. The alternative is a line for the selected row's name,
  which would cost the picture a row.

## Rules that must always hold
1. No water crosses a sealed wall, even one that is a single cell thick or runs on a slant.
2. Results are shown as final only when inflow and outflow agree within the stated tolerance.
3. Ground cut off from all water is left without a reading, and all other ground has one.
4. The lines and figures that I see belong to the design that I see, and are what Darcy's law gives.
5. A design that I saved is never lost or changed unless I say so.

## Other rules
- The ends of the section and the bedrock under it are sealed.
- The tailwater may be set above the reservoir. The water then runs the other way, and drains feed it.
- A drain is gravel with a pipe in it. One in the reservoir's bed is a hole in that bed, and leaks like one.
- Uplift is the whole pressure on the base, including the tailwater's. A wall or slab that hangs from the base passes on the head at its foot, and a wall that stands on the bedrock passes on nothing.
- Any of the base that rests on cut-off ground is left out of the uplift, and the screen says so.
- An exit gradient is called safe up to 1/3, marginal above that, and boiling from 1. One that misses a limit only by rounding (10⁻¹²) is on it. A marginal one is printed as 0.334 to 0.999, so that the number and the word agree.
- Painting soil leaves walls and drains in place, and removing them brings back the soil under them.
- The pen paints the cell where it's put down and each cell that it enters, but not the one that it leaves.
- q asks before it drops a design that the file doesn't hold at that moment, or if the file can't be read. Ctrl-C doesn't ask.
- The title goes by the file as it was last seen, so it can lag behind another run's change.
- Names lose the spaces at their ends, and upper and lower case differ.
- A damaged file of designs is never written to. The program says what's wrong, and won't start on it.
- Designs within the tolerance of each other share the mark for best. An uplift that leaves out some of the base gets no mark.
- The comparison warns whenever its designs' water levels differ, even by the centimeter that a file can give.
- Opening a design, or starting a new one, is a change that can be undone. So it doesn't ask first, and q asks only about the design that's on the board.
- A terminal with only 16 colors is drawn with none, since the soils are then told apart by their patterns.
