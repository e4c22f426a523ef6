import ./analysis { analyze }
import ./corrections { Ledger }

test "each planted shift is pinned on its station, but for the one with a single witness" {
  verdicts = analyze(sample_network(), Ledger()).verdicts
  found = verdicts.blames.sorted_by(it => (it.step.month, it.station))
  planted = shifts[1..].map(((site, month, _)) => (month, Int(site))).sorted()
  expect found.map(it => Int(it.station)) == planted.map(it => it.1)
  for at, blame in found { expect (blame.step.month - planted[at].0).abs() <= 1 }
  expect verdicts.unexplained.map(it => (it.station, it.neighbor, it.step.month)) == [(0, 1, 44)]

  // A station's own noise is in all of its pairs, so it stays in the size. Port Ansel's shift is
  // 62 mm, but the plain means of its five differences also move by 65 to 70.
  expect found.map(it => it.step.millimeters) == [-34, 67, 31, 29, 51, -52, -30]
}
