import ./design { Design }
import ./study { Study }

const first_line = "design,reservoir_m,tailwater_m,verdict,leakage_m3_day_m,uplift_kn_m,"
  + "exit_gradient,drain_gradient,heave,sliding,highest_safe_level_m\n"

const sample_figures = "8.0,1.0,marginal,23.5,678,0.471,none,3.11,3.00,5.5\n"

fn entry_for(name: Str, plan: Design = Design.sample()) -> Entry {
  Entry { name, study: Frozen.of(Study.of(plan)) }
}

test "the first line names the fields, and each design has a line, in order" {
  expect to_csv([entry_for("b"), entry_for("a")])
    == "{first_line}b,{sample_figures}a,{sample_figures}"
}

// How a design's name is written.
fn field_for(name: Str) -> Text {
  to_csv([entry_for(name)]).trim_prefix(first_line).trim_suffix(",{sample_figures}")
}

test field_for {
  "apron, 10 m"                => `"apron, 10 m"`
  `a "toe" drain`              => `"a ""toe"" drain"`
  "two\nlines"                 => "\"two\nlines\""
  "two\rlines"                 => "\"two\rlines\""
  "quay é; *best*"             => "quay é; *best*"
  "-2 m wall"                  => "-2 m wall"
  "abcdefghijklmnopqrstuvwxyz" => "abcdefghijklmnopqrstuvwxyz"
  ""                           => ""
}

test "any name reads back whole, and shifts no field" (name: Text) {
  rows = csv.rows(to_csv([entry_for(name), entry_for("next")]), ',')
  expect rows.map(row => row[0]) == ["design", name, "next"]
  expect rows.all(row => row.size == 11)
}

test "a level that a file gives to the centimeter isn't rounded" {
  plan = Design { ..Design.sample(), reservoir: 804, tailwater: 96 }
  expect to_csv([entry_for("a", plan)]).contains("\na,8.04,0.96,")
}
