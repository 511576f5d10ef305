import ./samples { shaft }

test "a bar needs more support as it gets longer for its finished diameter" {
  supports = [120_000, 120_001, 480_000, 480_001].map(length => support(Job { ..shaft, length }))
  expect supports == [:chuck_only, :tailstock, :tailstock, :steady_rest]
}
