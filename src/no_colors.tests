// The real program, on a simulated terminal that shows no colors.
import server/scenarios { start_command }
import ./driver { press_and_wait }
import ./main as program

test "the base is blank where nothing pushes on it, and full under 10 m of head" with scenarios {
  variables = each("TERM=xterm", "TERM=xterm-256color NO_COLOR=1")
  (keys, uplift, base) = each(
    ("nHpJJJJp", 942, "▇▇▇▇▇▇▇▇▇▇▇ ▁▁▁▁▁▁▁▁"),
    ("nbHHhhhJJJJ ", 0, "                    "),
    ("n++++]]]]]]]]]]]]]]]]]]", 1962, "████████████████████"),
  )

  scenarios.run(program.main, autostart: false, () => {
    running = start_command(variables, has_terminal: true)
    screen = press_and_wait(running, keys, "Uplift {uplift} kN/m")
    expect screen.lines()[5].char_list()[4 + 28..4 + 48] == base.char_list()
  })
}
