// The comparison as CSV, for a spreadsheet.
import csv
import ./app { Entry }
import ./ranking
import ./verdict
import ./wording

const header: List<Text> = [
  "design",
  "reservoir_m",
  "tailwater_m",
  "verdict",
  "leakage_m3_day_m",
  "uplift_kn_m",
  "exit_gradient",
  "drain_gradient",
  "heave",
  "sliding",
  "highest_safe_level_m",
]

// Each field has to read as it does on the screen, so none gets a mark to say that it's no formula.
pub fn to_csv(entries: [Entry]) -> Text {
  var text = ""
  csv.add_exact_row(edit text, header, ',', :lf)
  for entry in entries { csv.add_exact_row(edit text, fields_of(entry), ',', :lf) }
  text
}

fn fields_of(entry: Entry) -> List<Text> {
  found = entry.study.results
  leading: List<Text> = [
    entry.name,
    wording.level(entry.plan().reservoir),
    wording.level(entry.plan().tailwater),
    if verdict.of(found) is some(given) { wording.word(given.grade) } else { "" },
  ]

  measures = ranking.flow_measures + ranking.safety_measures
  leading + measures.map(measure => measure.text_for(found))
}
