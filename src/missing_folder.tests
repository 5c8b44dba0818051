// The real program, on a simulated machine, with a file of designs in a folder that isn't there.
import server/scenarios { main_host, start_command }
import ./driver { press_and_wait }
import ./main as program

test "a mistyped folder is found out at the first save, and isn't made" with scenarios {
  scenarios.run(program.main, autostart: false, () => {
    usual = start_command("", has_terminal: true)
    running = start_command("no/dams.json", has_terminal: true)
    expect press_and_wait(running, "", "? help") == press_and_wait(usual, "", "? help")

    _ = press_and_wait(running, "+s\r", "Not saved: no such file or folder (no/dams.json)")
    _ = press_and_wait(running, "q", "Quit?")
    expect not main_host().edit_disk(disk => disk.folders.has("no"))
  })
}
