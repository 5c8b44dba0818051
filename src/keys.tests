import system { FakeDisk }
import ./design { Dam }
import ./driver { Driver, screen_after }

with Fs, Disk, FileInfo, FileControl = FakeDisk.new()

test "each number paints what README.md says, and is marked in the palette" {
  (key, name) =
    each((1, "gravel"), (2, "sand"), (3, "silt"), (4, "clay"), (5, "wall"), (6, "drain"))
  var run = Driver.start()
  expect run.press("{key} ").contains("At 47 m, 1 m deep: {name},")
  marked = run.frame().runs()[21].filter(piece => piece.style.reverse)
  expect marked.map(piece => piece.text) == ["{key} {name}"]
}

test "< moves the heel and > the toe" {
  var run = Driver.start()
  _ = run.press("H<LL>")
  expect run.state.editor.plan().dam == Dam { heel: 39, toe: 55 }
}

test "the levels are set by keys, and a refusal is explained until the next key" {
  expect screen_after("+]]").contains("reservoir 8.5 m  tailwater 2.0 m")
  expect screen_after("-[[[").contains("can't be lower than the ground")
  expect not screen_after("-[[[j").contains("can't be lower than the ground")
}

test "a key does the same as its twin" {
  (key, twin) = each(
    ("\x1b[A", "k"),
    ("\x1b[B", "j"),
    ("\x1b[C", "l"),
    ("\x1b[D", "h"),
    ("\r", " "),
    ("=", "+"),
    (" \x7f", " x"),
    (" \x1b[3~", " x"),
    ("b\x1b", "bb"),
  )

  expect screen_after("j{key}") == screen_after("j{twin}")
}

test "u undoes, and U redoes" {
  expect screen_after(" +uu") == screen_after("") and screen_after(" +uuU") == screen_after(" ")
}
