import ./analysis { analyze }
import ./corrections { Ledger }

test "each planted shift is pinned on its station" {
  verdicts = analyze(sample_network(), Ledger(), []).verdicts
  found = verdicts.blames.sorted_by(it => (it.step.month, it.station))
  planted = shifts.map(((site, month, _)) => (month, Int(site))).sorted()
  expect found.map(it => Int(it.station)) == planted.map(it => it.1)
  for at, blame in found { expect (blame.step.month - planted[at].0).abs() <= 1 }
  expect found.map(it => it.step.month) == [44, 154, 233, 339, 339, 397, 438, 500]
  expect verdicts.unexplained == []
  expect found.map(blame => blame.witnesses.map(it => Int(it.neighbor))) == [
    [1, 5, 8, 10],
    [0, 1, 3, 5, 7, 9, 10, 11],
    [0, 1, 2, 4, 5, 7, 8],
    [0, 1, 2, 3, 4, 7, 8, 9, 10],
    [0, 1, 3, 4, 7, 8, 9, 10],
    [0, 1, 2, 5, 7, 8, 9, 11],
    [0, 1, 2, 5, 7, 8, 9, 11],
    [0, 2, 3, 4, 5, 7, 8, 9, 10],
  ]

  // A station's own noise is in all of its pairs, so it stays in the size. Port Ansel's shift is
  // 62 mm, but the plain means of its five nearest differences also move by 65 to 70.
  expect found.map(it => it.step.millimeters) == [44, -33, 67, 28, 27, 53, -52, -30]
}
