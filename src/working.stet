// The page that shows how the verdict was reached, for a trainee to follow.
import extra/term_ui as ui
import extra/tui { Run, Style }
import ./checks/heave { Heave, soil_holds, wall_holds }
import ./checks/sliding { dam_weight, friction }
import ./design { Design, water_weight }
import ./readout
import ./results { Figures, Results }
import ./verdict { Check }
import ./wording

// Returns true when the user closes it.
pub fn show(plan: Design, found: Results) -> Bool {
  var is_closed = false
  ui.dialog("working", "Working", width: :fixed(60), () => {
    readout.banner(found)
    if found.final is some(figures) {
      show_checks(plan, figures)
    } else {
      ui.label("The results aren't final, so nothing can be checked.")
    }

    is_closed = ui.is_pressed(:char('f'), help: "close")
      or ui.is_pressed(:escape)
      or ui.is_pressed(:char('q'))
    ui.key_help()
  })

  is_closed
}

fn show_checks(plan: Design, figures: Figures) {
  section("Exit gradient {wording.gradient(figures.exit)}", Check.exit, figures, [
    if figures.exit is none {
      "No water comes out of the soil at the surface."
    } else {
      "It's safe up to 1/3. From 1 the soil boils, and fails."
    },
  ])
  section("Heave {figures.heave.factor.text()}", Check.heave, figures, heave_steps(figures.heave))
  section(
    "Sliding {wording.sliding(figures.sliding)}",
    Check.sliding,
    figures,
    sliding_steps(plan, figures),
  )

  ui.label("")
  unit = if figures.safe_level is none { "" } else { " m" }
  ui.label("Highest safe level {wording.safe_level(figures.safe_level)}{unit}", style: Style {
    bold: true,
  })

  ui.label("  The reservoir is tried at each half meter up to 10 m.")
  ui.label("")
  ui.label("Factors round down: safe from 1.5, marginal from 1.", style: Style { dim: true })
}

fn section(heading: Str, check: Check, figures: Figures, steps: [Text]) {
  grade = check.grade(figures)
  ui.label("")
  ui.styled_text(
    [
      Run { text: heading, style: Style { bold: true } },
      Run { text: ", {wording.word(grade)}", style: Style { color: wording.color(grade) } },
    ],
    wraps: false,
  )
  for step in steps { ui.label("  {step}") }
}

fn heave_steps(found: Heave) -> List<Text> {
  place = found.place else return ["Nothing outside the dam is pushed up to speak of."]
  push = place.push.to_fixed(if place.push < 1.0 { 4 } else { 3 })
  [
    "Worst at column {place.column}, {place.depth} m deep",
    "Held down {place.held.to_fixed(1)} m = {soil_holds} × m of soil + {wall_holds} × m of wall",
    "Push {push} m = head there − level of the water above",
    "Factor = held down ÷ push",
  ]
}

fn sliding_steps(plan: Design, figures: Figures) -> List<Text> {
  (found, uplift) = (figures.sliding, figures.uplift)
  high = wording.level(max(plan.reservoir, plan.tailwater))
  low = wording.level(min(plan.reservoir, plan.tailwater))
  gap = if uplift.unread == 0 { "" } else { ", with {uplift.unread} m of base cut off" }
  [
    "Weight {found.weight.to_fixed(0)} kN/m = {dam_weight} × {sliding.base_length(plan)} m of base",
    "Uplift {wording.uplift(uplift)}{wording.uplift_unit(uplift)}{gap}",
    "Thrust {wording.amount(found.thrust)} kN/m = ½ × {water_weight} × ({high}² − {low}²)",
    "Factor = {friction} × (weight − uplift) ÷ thrust",
  ]
}
