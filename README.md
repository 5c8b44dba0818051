# Seepage Under the Dam

A full-screen terminal program for trainee engineers. Paint a dam's soils, walls and drains, set the water on both sides, and watch the flow lines shift with every key. Save designs, and compare them by leakage, uplift and exit gradient.

    stet build
    tmp/main              # saves designs in seepage.json
    tmp/main dams.json    # or in a file that you name

It needs a terminal with Unicode. The picture fits 80 by 24, grows from 156 by 41, and scrolls in less.

## Keys

| Key | What it does |
|-|-|
| Arrows, or `h` `j` `k` `l` | Move the cursor, which reads the head and the pressure. With Shift, it leaps. |
| `1` to `6` | Choose gravel, sand, silt, clay, a wall or a drain. |
| Space, `x` | Paint. Remove a wall or a drain. |
| `p` | Put the pen down, to paint as you move, or lift it. |
| `b` | Mark a box's corner, for the next Space, `x` or `r`. Esc lets go. |
| `r` | Paint a layer from end to end. |
| `+` `-`, `]` `[` | Raise or lower the reservoir, and the tailwater. |
| `<` `>` | Bring the dam's heel or toe to the cursor. |
| `u` `U`, `n` | Undo, redo. Start again on plain sand. |
| `v` | Color the ground by its soil, or by its head. |
| `s`, `c` | Save. Compare, open and delete saved designs. |
| `?`, `q` | Help, which also explains the picture. Quit. |

To try it, press `s` and Enter to save the first design. Type `pJJp` to drive a wall 14 m down at the toe, and then `c`. The leakage has fallen from 23.5 to 14.6 m³ a day and the exit gradient from 0.471 to 0.092, but the uplift has risen from 678 to 1084 kN.

## The model
The ground is 76 m long and 24 m deep, in cells 1 m wide and 2 m deep, under a sealed dam 10 m high. It's saturated, and the flow is steady and follows Darcy's law. Gravel, sand, silt and clay have permeabilities of 10⁻³, 10⁻⁴, 10⁻⁶ and 10⁻⁸ m/s. Figures are for one meter of the dam's length.

The grid is coarse, so this is for learning and not for real dams. Against the exact answers, a flat dam's leakage is 5% low, and a 12 m sheet pile's leakage and exit gradient are 9% low. A shorter pile's exit gradient is lower still: by 21% at 4 m, and by 34% at 2 m. At a toe with no wall the exact gradient has no limit, and the figure is a mean over one cell. So "safe" errs on the hopeful side. The exit gradient is that of the top cell, so "safe" says nothing about the heave of a buried layer.

## What's proved
- No water flows into or out of a wall's cell. Ground that walls seal from one water, even with one cell on a slant, reads the other water's level or nothing, and no water moves in it. That the heads around a wall with a gap are right is only tested.
- No flow line enters a wall or ground that has no reading, jumps a wall or slips between two corners. That there are lines at all, and where they run, is only tested.
- Ground that walls cut off from all water has no reading. Ground that any water gets to has one.
- At any size, the picture draws each wall as a wall, with no line or arrow on it, and crosses out soil exactly when it has no reading. The cursor, the scale and the dialogs are drawn on top, and aren't covered. That every cell is drawn, and where the picture sits on the screen, are only tested.
- The heads, lines and figures that are kept with a design are the ones worked out from that design. That the screen shows those of the right design is only tested.
- A design has figures exactly when its inflow and outflow agree within 0.01%, and its leakage is that outflow. The agreement is checked after every change. Adding up the two flows, and saying FINAL or NOT FINAL on the screen, are only tested.
- An exit gradient is judged safe up to 1/3, boiling from 1, and marginal between them. The proof leaves out the 10⁻¹¹ just inside each end of marginal, where rounding is allowed for. Working out the gradient, and showing the verdict, are only tested.
- Saving to the list of designs, or deleting from it, loses or changes no design but the one that was given up. One is given up only after `y` is pressed at a question, and the question to replace or delete gives up just the design that it was asked about. Nothing else in the program changes a file. The questions' words, and reading and writing the file, are only tested.

The proofs are about calls that return. That the solver never panics and that every line ends are only tested.

## What's only tested
- The heads, leakage, uplift and both gradients are right. They're tested against a plain statement of Darcy's law, on random designs with mixed soils, slabs, drains and the water running either way, and against textbook answers.
- Every design balances, and wherever water moves it has eight unbroken lines. Each starts in the middle of its eighth of the leakage, and in designs with no drains it's tested to keep that share all the way. A single drain takes its share of the lines, to within one.
- Random designs are read back off the screen, from a terminal that scrolls to one where a cell takes four characters each way. The ground, lines, arrows and bars are where they should be, as are the waters and the scale.
- The comparison gives each row its own figures, marks the least, and pictures the row that's selected. It warns whenever the levels differ. The keys and undo do what they say.
- Saved designs survive crashes, power cuts and other runs that save to the same file. `q` asks before it drops a design that the file no longer holds. A file from an earlier version still means the same designs.
