// Holds README.md's examples to what it says that they print. The one for swapped leads is in
// watched_switch.tests.
import ./heart_filter
import ./horse { LeadOff, Scene }
import ./support/traces { recording }
import ./support/watching { watch }

test "the main example's first and last lines" {
  input = recording(Scene {}, 2500)
  var filter = heart_filter.for_mains(:hz50), output = copy input
  expect filter.process(edit output) == 0
  expect input[..4] == [751, 1241, 1196, 1110] and output[..4] == [694, 1113, 1089, 1041]
  expect input[2000..2004] == [2657, 2742, 2642, 2674]
    and output[2000..2004] == [140, 166, 192, 218]
}

test "the watched example's totals" {
  scene = Scene { offset: 20_000, lead_off: LeadOff { after: 2000, samples: 500 } }
  totals = watch(recording(scene, 5000)).totals
  expect totals.lost == 601 and totals.dropouts == 1
}
