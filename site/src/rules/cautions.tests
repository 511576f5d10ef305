import ./samples { turn_to_40 }
import ./shaft { Step }

test "a bar needs more support as it gets longer for its finished diameter" {
  supports =
    [120_000, 120_001, 480_000, 480_001].map(length => support(Operation { ..turn_to_40, length }))
  expect supports == [:chuck_only, :tailstock, :tailstock, :steady_rest]
}

test "each step is judged by its own length and diameter, and the neediest decides" {
  (finished, step, needed) = each(
    (20_000, 0, Support.chuck_only),
    (19_999, 1, Support.tailstock),
    (4999, 1, Support.steady_rest),
  )
  tip = Step { finished: 4000, length: 5000, roughness: 1600 }
  found = neediest(samples.shaft_of(turn_to_40, [Step { ..tip, finished, length: 60_000 }, tip]))
  expect (found.step, support(found)) == (step, needed)
}
