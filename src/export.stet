// The comparison as CSV, for a spreadsheet.
import csv
import ./entry { Entry }
import ./ranking { Measure }
import ./verdict
import ./wording

table heading(measure: Measure) -> Str {
  :leakage    => "leakage_m3_day_m"
  :uplift     => "uplift_kn_m"
  :exit       => "exit_gradient"
  :drain      => "drain_gradient"
  :heave      => "heave"
  :sliding    => "sliding"
  :safe_level => "highest_safe_level_m"
}

// The header and each row both end with every measure, in `Measure.all`'s order. An earlier export
// is known by its header, so changing that would stop it from being replaced.
const leading_headings: List<Text> = ["design", "reservoir_m", "tailwater_m", "verdict"]
const header: List<Text> = leading_headings + Measure.all.map(measure => Text(heading(measure)))
const header_line: Text = header.join(",")

// Whether a file's first line is the header. A spreadsheet may have changed how lines end.
pub fn has_header(source: [u8]) -> Bool {
  rest = source.strip_prefix(header_line) else return false
  rest.is_empty() or rest[0] is '\n' | '\r'
}

// Each field has to read as it does on the screen, so none gets a mark to say that it's no formula.
pub fn to_csv(entries: [Entry]) -> Text {
  // After the header, each row has one line, in order.
  claim result.bytes == line_of(header) + entries.flat_map(entry => line_of(fields_of(entry)))

  var text = ""
  csv.add_exact_row(edit text, header, ',', :lf)
  for entry in entries { csv.add_exact_row(edit text, fields_of(entry), ',', :lf) }
  text
}

spec fn line_of(fields: [Text]) -> [u8] { csv.format_row(fields, fields.size, ',') + "\n" }

fn fields_of(entry: Entry) -> List<Text> {
  claim result.size == 11 and result[0] == entry.name

  // A design is exported as safe just when its verdict is.
  claim (result[3] == "safe") == (verdict.of(entry.study.results)?.grade == :safe)

  found = entry.study.results
  leading: List<Text> = [
    entry.name,
    wording.level(entry.plan().reservoir),
    wording.level(entry.plan().tailwater),
    if verdict.of(found) is some(given) { wording.word(given.grade) } else { "" },
  ]

  leading + Measure.all.map(measure => measure.text_for(found))
}
