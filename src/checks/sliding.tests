import ../darcy { is_near }
import ../design { Dam }
import ../field
import ../sketches { engineered, walled }

fn sliding_of(plan: Design) -> Sliding {
  check(plan, results.measure(field.settle(plan)).final?.uplift else panic("it isn't final"))
}

fn reading(plan: Design) -> Text? { sliding_of(plan).factor.map(found => found.text()) }

test "a flat dam's factor is the one worked by hand, whichever water is higher" {
  (reservoir, tailwater) = each((800, 100), (100, 800))
  plan = Design { ..Design.on(:sand), reservoir, tailwater }
  expect sliding_of(plan).weight == 3000.0 and is_near(sliding_of(plan).thrust, 309.015, 0.0)
  expect reading(plan) == "2.74"  // 0.4 × (3000 − 882.9) ÷ 309.015
}

test "a sheet pile to the bedrock gives no help" {
  plan = walled(Design { ..Design.on(:sand), dam: Dam { heel: 38, toe: 38 } }, (38, 0), (38, 11))
  expect reading(plan) == "0.19"  // 0.4 × 150 ÷ 309.015
}

test "with no thrust it's over 100" {
  expect reading(Design { ..Design.sample(), reservoir: 100 }) == ">100"
}

test "if the uplift leaves out any of the base there's no reading, even with no thrust" {
  plan = walled(Design { ..Design.on(:sand), reservoir: each(100, 800) }, (28, 0), (28, 11))
  column = each(30, 47)
  expect reading(walled(plan, (column, 0), (column, 11))) is none
}

test "sliding is the plain model's" (seed: u64) {
  plan = engineered(seed)
  model = darcy.sliding_factor(field.settle(plan))
  match sliding_of(plan).factor {
    none => expect model is none
    some(:ample) => expect model is some(ratio) and ratio > 100.0
    some(:hundredths(count)) => expect model is some(ratio) and is_near(count / 100.0, ratio, 0.0)
  }
}
