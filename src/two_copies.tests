// Two copies of the real program work on one file, on a simulated machine.
import server/scenarios { start_command }
import ./driver { press_and_wait }
import ./main as program

test "two copies share a file, and what one saved outlives its being killed" with scenarios {
  scenarios.run(program.main, autostart: false, () => {
    first = start_command("dams.json", has_terminal: true)
    second = start_command("dams.json", has_terminal: true)
    _ = press_and_wait(second, "-", "reservoir 7.5 m")
    _ = press_and_wait(first, "+shigh\r", "Saved as high.")
    first.signal(:kill)

    _ = press_and_wait(second, "shigh\r", "Replace?")
    _ = press_and_wait(second, "nslow\r", "Saved as low.")
    _ = press_and_wait(second, "cj\r", "reservoir 8.5 m")
    second.type_text("q")
    expect second.wait_for_exit(1s) == 0
  })
}
