// The tests of whole runs are in scenes/, with a file for each subject.
import sim
import tasks
import server/scenarios

// Runs a scene on a simulated machine that has an empty file of payments. It's here because main is
// private to this module.
pub fn at_kiosk(scene: fn()) {
  scenarios.run(main, autostart: false, files: [("paid.csv", "")], scene)
}

test "it stops if the old decoder reads a code differently" {
  sim.allow_panics(1)
  Legacy.decode.answer_next(Fields { day: 2564, resin: 1, weight: 1251 })
  line = each("2G4-1-172-11", "damaged")
  expect tasks.isolated(() => check_against_old_decoder([line])) fails tasks.StopReport { .. }
}
