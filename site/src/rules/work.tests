import random
import time { YearMonth }
import ./analysis { analyze }
import ./findings { Finding }
import ./fixtures { exact_gauges, gauges, shift, since_1970 }
import ./listing { list_findings }
import ./outcomes { findings_on }

test "corrections outlast new names, but not another reading, date or station" {
  sample = since_1970(exact_gauges(3))
  var renamed = sample, edited = exact_gauges(3)
  renamed.stations[0].name = "Z"
  shift(edit edited[2], 239, 1)
  (next, kept) = each(
    (renamed, 1),
    (since_1970(edited), 0),
    (Network { ..sample, start: YearMonth { year: 1970, month: 2 } }, 0),
    (since_1970(exact_gauges(4)), 0),
  )
  var work = Work()
  _ = work.accept(0, 100, -40)
  work.load(next, sample)
  expect work.loaded == next and work.ledger.entries.size == kept
}

// The levels, and what each entry in the list says. The ids of decisions are left out.
fn outcome(work: Work, network: Network) -> (List<List<Int?>>, List<Text>) {
  results = analyze(network, work.ledger, work.spans)
  listed = findings_of(work, network).map(it => {
    (step, is_open) = (it.step(), it.subject() is not none)
    "{it.station()} {step.earliest} {step.month} {step.millimeters} {is_open} {it is :lapsed(_)}"
  })

  (results.levels, listed)
}

fn findings_of(work: Work, network: Network) -> List<Finding> {
  results = analyze(network, work.ledger, work.spans)
  list_findings(results, work.ledger, spans: work.spans, dismissals: work.dismissals)
}

type Decision = correct(Size, Int, Amount) | set_aside(Size, Int, Int) | dismiss(Subject)

// Returns the decision's id.
fn decide(edit work: Work, network: Network, decision: Decision) -> Int {
  match decision {
    :correct(station, month, amount) => work.correct(network, station, month, amount, "Why")
    :set_aside(station, first, last) => work.set_aside(network, station, first, last, "Why").id
    :dismiss(subject) => work.dismiss(subject, "Why").id
  }
}

test "whichever decisions are removed, in any order, the rest give what they would alone" (
  seed: u16,
) {
  set_time_limit(120s)
  var rng = random.new(seed), stations = gauges(4, seed: seed, years: 10)
  shift(edit stations[0], 60, 50)
  network = since_1970(stations)
  var work = Work(), made = List<(Decision, Int)>()
  for _ in 0..5 {
    (station, month) = (rng.below(4), rng.between(30, 90))
    steps = findings_of(work, network).filter_map(it => it.subject())
    decision: Decision = match rng.below(3) {
      0 if not steps.is_empty() => :dismiss(steps[rng.below(steps.size)])
      1 => :set_aside(station, month, month + rng.below(30))
      else => :correct(station, month, rng.between(20, 90))
    }

    made.push((decision, decide(edit work, network, decision)))
  }

  while not made.is_empty() {
    (removed, id) = made.remove(rng.below(made.size))
    match removed {
      :correct(_, _, _) => work.remove(id)
      :set_aside(_, _, _) => work.remove_span(id)
      :dismiss(_) => work.remove_dismissal(id)
    }

    var alone = Work()
    for (decision, _) in made { _ = decide(edit alone, network, decision) }
    expect outcome(work, network) == outcome(alone, network)
  }

  expect outcome(work, network).0 == stations.map(it => it.levels)
  expect findings_of(work, network) == findings_on(stations)
}

test "two dismissals that cover one step are both listed, and it isn't to review" {
  var stations = exact_gauges(4), work = Work()
  shift(edit stations[0], 100, 40)
  network = since_1970(stations)
  blame = findings_of(work, network)[0]
  subject = blame.subject() else panic("it's a blame")
  dismissals = ["One", "Other"].map(reason => work.dismiss(subject, reason))
  expect findings_of(work, network) == dismissals.map(it => Finding.dismissed(it, blame))
}
