// Works out which station the steps of several pairs have in common.
import ./blame {
  Blame, heeds_marks, heeds_outages, is_dated_by, is_justified, is_outvoted, is_sized_by_marks,
  is_sized_by_witnesses,
}
import ./cases { make_case }
import ./marks { ruling_for }
import ./refuting { is_denied_at_both_ends, is_refuted }
import ./sightings { Sighting, is_seen_in, sightings_in }
import ./testimony { Survey, is_usable }

// Each step of a pair backs one blame, is `refuted` by both of its stations' other neighbors, or
// else is `unexplained`.
pub data Verdicts { blames: List<Blame>, unexplained: List<Sighting>, refuted: List<Sighting> }

// `steady` lists the stations that are marked. With none, the vote alone decides.
pub fn assign_blame(survey: Survey, steady: [Int]) -> Verdicts {
  claim every blame in result.blames { is_justified(survey, blame) }
  claim every blame in result.blames { heeds_marks(survey, steady, blame) }
  claim every blame in result.blames { is_sized_by_marks(survey, steady, blame) }
  claim every blame in result.blames { is_sized_by_witnesses(steady, blame) }
  claim every blame in result.blames { heeds_outages(survey.ties, blame) }
  claim every blame in result.blames {
    any seen: Sighting { is_seen_in(survey.pairs, seen) and is_dated_by(seen, blame) }
  }

  // No station is ever blamed on the word of one neighbor, or on its own.
  claim every blame in result.blames {
    blame.witnesses is [one, other, ..]
      and one.neighbor != other.neighbor
      and one.neighbor != blame.station
      and other.neighbor != blame.station
  }

  claim every seen in result.refuted { is_denied_at_both_ends(survey, seen) }

  sightings = survey.usable_sightings()
  var blames = List<Blame>(), spent = List<Sighting>()

  // The strongest case goes first, so that its steps can't also be held against its neighbors.
  for lead in sightings.sorted_by(lead => rank(survey, steady, sightings, lead)) {
    if spent.has(lead) { continue }
    blame = make_case(survey, steady, sightings, spent, lead) else continue
    if not is_upheld(survey, steady, blame) { continue }
    for sighting in blame.backers() { spent += sighting.both_ends() }
    blames.push(blame)
  }

  left = sightings_in(survey.pairs).filter(it => it.station < it.neighbor and not spent.has(it))
  refuted = left.filter(it => is_refuted(survey, it))
  Verdicts { blames, unexplained: left.filter(it => not refuted.has(it)), refuted }
}

// What a mark pins comes first, then the most witnesses, and then the sharpest date, since a
// station's own gap makes its neighbors' separate shifts look like one.
fn rank(survey: Survey, steady: [Int], sightings: [Sighting], lead: Sighting) -> (Bool, Int, Int) {
  proved require every seen in sightings { is_usable(survey, seen) }

  blame = make_case(survey, steady, sightings, [], lead) else return (true, 0, 0)
  is_pinned = ruling_for(survey, steady, blame) is :moved(_)
  (not is_pinned, -blame.witnesses.size, Int(blame.step.month) - blame.step.earliest)
}

fn is_upheld(survey: Survey, steady: [Int], blame: Blame) -> Bool {
  claim if result { heeds_marks(survey, steady, blame) }
  claim if result { is_sized_by_marks(survey, steady, blame) }

  match ruling_for(survey, steady, blame) {
    :moved(_) => true
    :held(_) | :differs(_) => false
    :open => has_majority(survey, blame)
  }
}

// A station and the neighbors that kept level with it are one camp, and the witnesses are another.
// Either might be the one that moved, so the witnesses have to be the larger.
fn has_majority(survey: Survey, blame: Blame) -> Bool {
  claim if result { is_outvoted(survey, blame) }

  blame.witnesses.size > 1 + survey.ties.count_records(survey.dissenters(blame.station, blame.step))
}
