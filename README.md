# Seepage Under the Dam

This program shows a trainee engineer how water creeps under a dam, and whether the dam will stand. It fills the terminal with a cross section, in which you paint soils, walls and drains and set the water on both sides. The lines that the water follows shift with every change. You can save designs, compare them, and export the comparison for a spreadsheet.

## Try it
Build it and start it, in a terminal that has Unicode and is at least 80 by 24:

    stet build
    tmp/main

It opens on a dam with the *reservoir* on its left, and the lower *tailwater* on its right. The upstream end of the dam's base is its *heel*, and the downstream end is its *toe*. The cursor is the `+` under the toe. Below the picture are a verdict and three figures:

     MARGINAL: exit gradient
    Leakage 23.5 m³/day/m  Uplift 678 kN/m  Exit gradient 0.471 marginal

- The *leakage* is how much water gets through the ground.
- The *uplift* is how hard that water pushes up on the base.
- The *exit gradient* is the steepest drop in head where the water comes out of the ground. *Head* is how far above the ground the water would rise in a pipe. At a gradient of 1, the water lifts the soil and carries it away, which is called *boiling*.

Now make the design safe:

1. Press `s` and then Enter, to save it as "design 1".
2. Type `pJJp`, to draw a wall 14 m down from the toe. Each `p` puts the pen down or lifts it, and each capital `J` leaps down. The water has to go the long way around, so it comes out more gently:

        SAFE
       Leakage 14.6 m³/day/m  Uplift 1084 kN/m  Exit gradient 0.092 safe

3. Press `c` to compare the two designs. The wall has cut the leakage and the exit gradient, but it has raised the uplift. Press `f` to see that the highest safe level for the reservoir has risen from 5.5 to 9.5 m.
4. Press `e` and then Enter, to export the comparison to `comparison.csv`.
5. Press `q` to quit, and `y` to leave the new design unsaved.

Designs are saved in `seepage.json`. To use another file, name it, as in `tmp/main dams.json`.

## Keys

| Key | What it does |
|-|-|
| Arrows, or `h` `j` `k` `l` | Move the cursor, which reads the head and the pressure. With Shift, it leaps. |
| `1` to `6` | Choose gravel, sand, silt, clay, a wall or a drain. |
| Space, `x` | Paint at the cursor, or remove a wall or a drain there. |
| `p` | Put the pen down, to paint as you move, or lift it. |
| `b` | Mark a box's corner, for the next Space, `x` or `r`. Esc lets go. |
| `r` | Paint a layer from end to end. |
| `+` `-`, `]` `[` | Raise or lower the reservoir, and the tailwater. |
| `<` `>` | Bring the dam's heel or toe to the cursor. |
| `u` `U`, `n` | Undo or redo a change, or start again on plain sand. |
| `v` | Color the ground by its soil, or by its head. |
| `f` | Open or close the working for the verdict. In the comparison, swap the four figures (the three above, and the steepest gradient into a drain) for heave, sliding and the highest safe level. |
| `s`, `c` | Save the design, or compare, open and delete saved designs. |
| `e` | In the comparison, export it to a CSV file. |
| `?`, `q` | Show the help, which also explains the picture, or quit. |

The picture fits a terminal of 80 by 24, grows from 156 by 41, and scrolls in a smaller one.

The comparison's table shortens a long name. While that row is selected, its name is shown whole under the picture, in any terminal of 8 rows or more. Only a name that's wider than the terminal is still cut.

## Exporting
In the comparison, `e` asks for a file's name. Enter writes it, and Esc cancels. The name is used as typed, less the spaces at its ends, from the folder where the program was started. With none typed it's `comparison.csv`. No folder is made. Exporting doesn't save the design.

A file that's already there is replaced only if it's empty, or its first line is exactly the export's own headings, from `design` to `highest_safe_level_m`. No question is asked. Any other file is left as it is, and the comparison says "Not exported:" and why. This run's file of designs is always refused.

The file is UTF-8, and has a line for each row of the comparison, with all seven figures as they read there. A name that has a comma, a double quote or a line break goes in quotes. A name such as `=1+1` or `-2 m wall` is exported as it is, so a spreadsheet may take it for a formula. After the example above, it holds:

    design,reservoir_m,tailwater_m,verdict,leakage_m3_day_m,uplift_kn_m,exit_gradient,drain_gradient,heave,sliding,highest_safe_level_m
    (being drawn),8.0,1.0,safe,14.6,1084,0.092,none,7.06,2.48,9.5
    design 1,8.0,1.0,marginal,23.5,678,0.471,none,3.11,3.00,5.5

## The model
The ground is 76 m long and 24 m deep, in cells 1 m wide and 2 m deep, under a sealed dam 10 m high. It's saturated, and the flow is steady and follows Darcy's law. Gravel, sand, silt and clay have permeabilities of 10⁻³, 10⁻⁴, 10⁻⁶ and 10⁻⁸ m/s. Figures are for one meter of the dam's length.

## The verdict
After every change, a design whose results are final gets three checks.

- **The exit gradient** is safe up to 1/3, and marginal above that. From 1 the soil boils, which fails.
- **Heave** is the lifting of the ground by the water under it. It's checked at the top of each cell that has a reading, below the first row and outside the dam. The head there is the mean of that cell's and the one above's, weighted by their permeabilities, or under a wall the cell's own. The push is that head less the level of the water over the column. Each meter of soil or drain above holds down 1 m of head, even if it's cut off, and each meter of wall 1.4 m. The factor is the least of held down ÷ push, where the push is upward. If it isn't safe, a `!` marks its column just above the ground.
- **Sliding** is the water's pushing the dam along its base. The dam weighs 150 kN for each meter of its base. The thrust is ½ × 9.81 × the difference between the squares of the two levels, whichever is higher. The factor is 0.4 × (weight − uplift) ÷ thrust, and walls give no help. If the uplift leaves out any of the base, sliding has no reading.

A factor is safe from 1.5, marginal from 1, and fails below that. It's cut down to two decimals, not rounded. Over 100, or with no push or thrust, it reads ">100" and has no place.

The verdict is the first of fails, unknown (sliding has no reading), marginal and safe that any check earns. Unless it's safe, it names every check that earned it.

The highest safe level is the highest reservoir, in whole half meters from the tailwater's level to 10 m, at which the verdict would be safe with all else as it is. It may be "none". It says nothing about a reservoir that's below the tailwater.

## Limits
The grid is coarse, so this is for learning and not for real dams. Against the exact answers, a flat dam's leakage is 5% low, and the leakage and exit gradient of a 12 m sheet pile, which is a thin wall, are 9% low. A shorter pile's exit gradient is lower still: by 21% at 4 m, and by 34% at 2 m. At a toe with no wall the exact gradient has no limit, and the figure is a mean over one cell. So "safe" errs on the hopeful side.

- A mistyped folder for the file of designs is found out only at the first save.
- Below 24 rows, the help and the working scroll only by Page Up and Page Down.
- With many designs saved, the comparison's picture is cut short.
- A drain in the reservoir's bed can take every flow line, though some water still passes under the dam.

## What's proved
The compiler proves these rules for every design, and not just for those that a test tries.

### The water
- No water flows into or out of a wall.
- Where walls seal ground from one of the two waters, no water moves in it, and any reading that it has is the other water's level. That holds even for a wall one cell thick that runs on a slant.
- Ground that walls cut off from all water has no reading. All other ground has one.
- No flow line enters a wall or ground that has no reading, jumps a wall or slips between two corners.
- A design's heads, lines and figures are worked out from that design, and never left over from another.
- A design has figures exactly when its inflow and outflow agree within 0.01%, which is checked after every change. Its leakage is that outflow.
- At any size, the picture draws a wall as a wall, with no line or arrow on it, and crosses out soil exactly when it has no reading. The cursor, the scale and the dialogs may hide part of the picture.

### The verdict
- An exit gradient is safe up to 1/3, boiling from 1, and marginal between them.
- A factor for heave or sliding is safe from 1.5, marginal from 1, and failing from 0 to just under 1.
- A design is called safe exactly when its results are final and all three checks are safe. Results that aren't final have no verdict, factors or safe level.
- Any other verdict is the worst that a check earned, and names just the checks that earned it. That boiling counts as failing, and no reading as unknown, is only tested.
- With the reservoir at the highest safe level the verdict is safe, and at every half meter above it isn't. If that level is "none", no half meter from the tailwater's level up is safe.

### Saving and exporting
- Saving or deleting loses or changes no saved design, except the one that you were asked about and pressed `y` for.
- Only saving, deleting and exporting change a file.
- An export's check of a file that's already there passes only one that's empty or begins with the export's headings. That the check is made on the very file that's then replaced is only tested.
- An export has one line for each row of the comparison, in order, with eleven fields and the whole name. It says "safe" for just the designs whose verdict is safe. That its other verdicts and its figures match the screen is only tested.
- The program says "Exported" exactly when it's told that writing the file succeeded.
- Exporting doesn't change the design that's being drawn, the comparison's rows or which one is selected.

### What the proofs leave to the tests
- **The numbers.** The proofs say how a number is judged, and not that it's right. That goes for the heads where water moves, the inflow and outflow, and every figure. Nor do they say that there are any flow lines, or where those run.
- **The screen.** Apart from the rule about the picture, nothing on it is proved: that it shows the right design, its figures, its verdict and FINAL or NOT FINAL, that a question names the right design, or that every cell is drawn, and in the right place.
- **The files.** The proofs cover the list of designs and the export's text. They don't cover reading those from the disk, or writing them whole and to the right file.
- **Rounding.** A gradient or a factor that misses a limit by less than 10⁻¹¹ may be judged as if it were on it.
- **Crashes and hangs.** The rules hold whenever the program finishes a step, but it isn't proved that it always does.

## What's only tested
- The heads, leakage, uplift and both gradients are right. They're tested against a plain statement of Darcy's law, on random designs with mixed soils, slabs, drains and the water running either way, and against textbook answers.
- The factors for heave and sliding, and heave's place, are right. They're tested against a plain statement of their rules, on random designs and on worked cases. The page of working gives those cases' figures, and it and the verdict fit in 60 columns.
- Every design balances, and wherever water moves it has eight unbroken lines. Each starts in the middle of its eighth of the leakage, and in designs with no drains it's tested to keep that share all the way. A single drain takes its share of the lines, to within one.
- Random designs are read back off the screen, from a terminal that scrolls to one where a cell takes four characters each way. The ground, lines, arrows, bars and heave mark are where they should be, as are the waters and the scale. With or without colors, a taller bar never stands for less push.
- The comparison gives each row its own verdict and figures, marks the best, and pictures the row that's selected. It warns whenever the levels differ. From 8 rows up, that warning, its last message, the selected row and its name are all in sight. The keys and undo do what they say.
- Saved designs survive crashes, power cuts and other runs that save to the same file. `q` asks before it drops a design that the file no longer holds. A file from an earlier version still means the same designs.
- An export is written whole or not at all, through a full disk, a crash, a power cut or another run's export. It replaces an empty file or an earlier export, and leaves any other as it is, even one that another run saves designs to at that moment. It never goes to this run's file of designs.
