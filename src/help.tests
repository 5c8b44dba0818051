import system { FakeDisk }
import ./driver { screen_after }

with Fs, Disk, FileInfo, FileControl = FakeDisk.new()

test "the help fits on the screen, and takes the keys until it's closed" {
  screen = screen_after("?")
  expect screen.contains("Move the cursor")
    and screen.contains("close")
    and not screen.contains("…")
  expect screen_after("? +\x1b") == screen_after("")
}

test "the hints and the help tell of f, the verdict and the mark" {
  expect screen_after("nHh<Lll ", (60, 24)).contains("f working")
  expect screen_after("c").contains("f safety") and screen_after("cf").contains("f figures")
  expect screen_after("?").contains(each("the working", "verdict", "safe level", "heave is worst"))
}

test "the help tells of e, and so do the comparison's hints, which are whole at 80 columns" {
  (keys, other) = each(("c", "safety"), ("cf", "figures"))
  expect screen_after(keys).lines()[23]
    == "↑↓ select  Enter open  d delete  e export  f {other}  v view  Esc back  q quit"
  expect screen_after("?").contains("In the comparison, export it.")
}
