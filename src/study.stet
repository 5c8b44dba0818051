// A design, with all that is worked out from it. A study is never changed, only made anew, so its
// lines and figures can't fall behind its design.
import ./design { Design }
import ./field { Field }
import ./flow_lines { Line, stays_in_open_ground, stays_in_wet_ground }
import ./results { Results }

pub type Study {
  pub readonly settled: Field,
  pub readonly lines: List<Line>,
  pub readonly results: Results,
}
  // The heads, the lines and the figures are all worked out from this one design.
  claim identical(@settled, field.settle(@settled.plan))
  claim identical(@lines, flow_lines.trace_all(@settled))
  claim identical(@results, results.measure(@settled))

  claim every line in @lines { stays_in_open_ground(@settled.plan, line.steps) }
  claim every line in @lines { stays_in_wet_ground(@settled, line.steps) }

pub fn Study.of(plan: Design) -> Study {
  claim result.settled.plan == plan

  settled = field.settle(plan)
  Study { lines: flow_lines.trace_all(settled), results: results.measure(settled), settled }
}
