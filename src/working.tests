import system { FakeDisk }
import ./app { App }
import ./driver { Driver, screen_after }
import ./editor { Editor }
import ./results { Balance }
import ./sketches { engineered, sound_figures }

with Fs, Disk, FileInfo, FileControl = FakeDisk.new()

// Types the keys and then f, and looks for each of these on the page.
fn check_page(keys: Str, phrases: [Str]) {
  page = screen_after("{keys}f").lines().filter_map(line => line.split_text("│").get(1)).join("\n")
  for phrase in phrases { expect page.contains(phrase) }
}

test "the first design is marginal for its exit gradient, and a wall at the toe makes it safe" {
  check_page("", [
    "MARGINAL: exit gradient",
    "Exit gradient 0.471, marginal",
    "Heave 3.11, safe",
    "column 48, 2 m deep",
    "Held down 2.0 m",
    "Push 0.6422 m",
    "Sliding 3.00, safe",
    "Weight 3000 kN/m = 150 × 20 m",
    "Uplift 678 kN/m",
    "Thrust 309 kN/m = ½ × 9.81 × (8.0² − 1.0²)",
    "Highest safe level 5.5 m",
  ])
  check_page("pJJp", [
    "SAFE",
    "Heave 7.06, safe",
    "column 48, 16 m deep",
    "Sliding 2.48,",
    "level 9.5 m",
  ])
}

test "clay under a skin of sand is marginal for heave" {
  check_page("j4r", [
    "Exit gradient 0.001, safe",
    "Heave 1.47, marginal",
    "column 48, 4 m deep",
    "Held down 4.0 m",
    "Push 2.704 m",
    "Sliding 3.50,",
    "level 7.5 m",
  ])
}

test "an apron is lifted, unless there's a drain at the toe" {
  check_page("nlbLl ", ["Heave 0.89, fails", "column 48, 2 m deep", "Sliding 2.44,", "level 5.0 m"])
  check_page("nlbLl Hh6 ", [
    "Heave 2.44, safe",
    "column 51, 2 m deep",
    "Sliding 2.78,",
    "level 10.0 m",
  ])
}

test "a slab over the whole bed leaks nothing, but is lifted" {
  expect screen_after("nlbLLLL ").contains("Leakage 0 ")
  check_page("nlbLLLL ", [
    "Exit gradient none, safe",
    "Heave 0.40, fails",
    "column 48, 2 m deep",
    "Held down 2.8 m",
    "Push 7.000 m",
    "Sliding 1.85,",
    "level 2.5 m",
  ])
}

test "with a wall to the bedrock at the toe, a full reservoir slides the dam" {
  check_page("npJJJJp", ["Heave >100, safe", "Sliding 1.95, safe", "level 8.5 m"])
  check_page("npJJJJp++++", ["Sliding 0.93, fails", "level 8.5 m"])
  expect not screen_after("npJJJJpf").contains("column")
}

test "cut-off ground under the base leaves sliding unknown" {
  check_page("nbHj lkxlx", [
    "UNKNOWN: sliding",
    "Uplift 926+ kN/m, with 2 m of base cut off",
    "Exit gradient 0.253, safe",
    "Heave 3.43, safe",
    "column 48, 4 m deep",
    "Sliding no reading, unknown",
    "Highest safe level none",
  ])
}

test "level water is safe, and water that runs backward is checked upstream" {
  keys = "n" + "-".repeat(14)
  check_page(keys, ["Heave >100, safe", "Sliding >100, safe", "Thrust 0 kN/m", "level 4.5 m"])
  check_page(keys + "]".repeat(14), [
    "Exit gradient 0.651, marginal",
    "Heave 2.25, safe",
    "column 27, 2 m deep",
    "Sliding 2.74,",
    "(8.0² − 1.0²)",
    "level 10.0 m",
  ])
}

test "boiling fails" { expect screen_after("4rf").contains("FAILS: exit gradient") }

test "the page takes the keys until it's closed" {
  expect screen_after("f +c" + each("f", "\x1b", "q")) == screen_after("")
}

test "the whole page fits in 60 columns" (seed: u64) {
  var run = Driver.new(App { editor: Editor.new(engineered(seed)) }, (60, 24))
  screen = run.press("f")
  page = screen.lines().filter(line => line.starts_with("│")).join("\n")
  expect page.contains("Exit gradient") and page.contains("f close") and not page.contains("…")
}

test "results that aren't final get no working" {
  found = Results.new(Balance { inflow: 2.0, outflow: 1.0 }, sound_figures)
  var session = ui.Session.new((80, 24))
  page = session
    .render((edit provider) => with ui.View = edit provider { _ = show(Design.sample(), found) })
    .text()
  expect page.contains("No verdict") and not page.contains("safe") and not page.contains(">100")
}
