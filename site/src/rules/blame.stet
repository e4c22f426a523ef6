// Works out which station the steps of several pairs have in common.
import ./marks { Ruling, ruling_on, size_tolerance }
import ./pairs { Pair }
import ./series { median }
import ./sightings { Sighting, are_all_independent, independent_among, is_seen_in, sightings_in }
import ./steps { Step, agree, have_one_date, months_outside }
import ./testimony { Survey, confirms, level_neighbors, shows_no_sign_of }
import ./ties { Ties, has_no_copies }

// `witnesses` are the independent neighbors that agree. `echoes` agree too, but aren't independent
// of the station or of one of the witnesses, so they don't count.
pub data Blame { station: Size, step: Step, witnesses: List<Sighting>, echoes: List<Sighting> }

// Every neighbor that agrees, whether it counts or not.
pub fn Blame.backers(self) -> List<Sighting> { @witnesses + @echoes }

// Each step of a pair backs one blame, is `refuted` by both of its stations' other neighbors, or
// else is `unexplained`.
pub data Verdicts { blames: List<Blame>, unexplained: List<Sighting>, refuted: List<Sighting> }

// The rule: at least two neighbors saw the step, and they and the station are all independent.
pub spec fn is_justified(survey: Survey, blame: Blame) -> Bool {
  is_agreed(survey.ties, blame)
    and every witness in blame.witnesses { is_seen_in(survey.pairs, witness) }
}

spec fn is_agreed(ties: Ties, blame: Blame) -> Bool {
  blame.witnesses.size >= 2
    and every witness in blame.witnesses {
      witness.station == blame.station and is_alike(witness.step, blame.step)
    }
    and are_all_independent(ties, blame.witnesses, blame.step)
}

// The months in which each may have come are at most six apart, they go the same way, and neither
// is more than twice the other.
spec fn is_alike(seen: Step, step: Step) -> Bool {
  seen.earliest - step.month <= 6
    and step.earliest - seen.month <= 6
    and if step.millimeters > 0 {
      step.millimeters <= 2 * seen.millimeters <= 4 * step.millimeters
    } else {
      4 * step.millimeters <= 2 * seen.millimeters <= step.millimeters
    }
}

// A blame's size is the middle one of its witnesses'. It's only another if a steady neighbor gives
// that size, and every steady one that agrees is over 10 mm from the middle.
pub spec fn is_sized_by_witnesses(steady: [Int], blame: Blame) -> Bool {
  middle = median(blame.witnesses.map(it => it.step.millimeters))
  marked = (blame.witnesses + blame.echoes).filter(it => steady.has(it.neighbor))
  blame.step.millimeters == middle
    or (marked.any(it => it.step.millimeters == blame.step.millimeters)
      and marked.all(it => (it.step.millimeters - middle).abs() > 10))
}

// A blame takes its month from one of its own station's steps, and is no vaguer than that step.
pub spec fn is_dated_by(seen: Sighting, blame: Blame) -> Bool {
  seen.station == blame.station
    and seen.step.month == blame.step.month
    and blame.step.earliest <= blame.step.month
    and if seen.step.earliest <= seen.step.month { seen.step.earliest <= blame.step.earliest }
}

// Where most of the witnesses see the step across one outage of the station's, from its last
// reading before to its first month back, that's the blame's date.
pub spec fn heeds_outages(ties: Ties, blame: Blame) -> Bool {
  levels = ties.stations.get(blame.station)?.levels else return false
  every from in 0..levels.size {
    every back in from + 1..levels.size {
      across = blame.witnesses.count(it => it.step.earliest == from and it.step.month == back)
      if levels[from..back].all(level => level is none) and 2 * across > blame.witnesses.size {
        blame.step.earliest == from and blame.step.month == back
      }
    }
  }
}

// The majority rule: the witnesses outnumber the station and the neighbors that kept level with it.
// If some of those are copies, at least one of them counts.
pub spec fn is_outvoted(survey: Survey, blame: Blame) -> Bool {
  level = level_neighbors(survey, survey.pairs, blame.station, blame.step)
  blame.witnesses.size > 1 + min(1, level.size)
    and if has_no_copies(survey.ties, level) { blame.witnesses.size > 1 + level.size }
}

// The rule for marks: a steady station isn't blamed. For any other, a steady neighbor that saw the
// step allows the blame, and one that kept level forbids it. With both or neither, it's the vote.
pub spec fn heeds_marks(survey: Survey, steady: [Int], blame: Blame) -> Bool {
  one_saw_it = any seen in blame.witnesses + blame.echoes { steady.has(seen.neighbor) }
  one_kept_level = any pair in survey.pairs { is_steady_and_level(survey, pair, steady, blame) }
  not steady.has(blame.station)
    and if one_saw_it == one_kept_level { is_outvoted(survey, blame) } else { one_saw_it }
}

spec fn is_steady_and_level(survey: Survey, pair: Pair, steady: [Int], blame: Blame) -> Bool {
  ((pair.first == blame.station and steady.has(pair.second))
      or (pair.second == blame.station and steady.has(pair.first)))
    and shows_no_sign_of(survey, pair, blame.station, blame.step)
}

// Where steady neighbors see a step of any size or direction at a blame's date, and none kept
// level, the blame is within 10 mm of what one of them saw.
pub spec fn is_sized_by_marks(survey: Survey, steady: [Int], blame: Blame) -> Bool {
  one_saw_a_step = any pair in survey.pairs {
    any step in pair.steps { is_steady_and_sees(survey, pair, step, steady, blame) }
  }

  one_kept_level = any pair in survey.pairs { is_steady_and_level(survey, pair, steady, blame) }
  if one_saw_a_step and not one_kept_level {
    any pair in survey.pairs {
      any step in pair.steps {
        rise = if pair.first == blame.station { step.millimeters } else { -step.millimeters }
        is_steady_and_sees(survey, pair, step, steady, blame)
          and (rise - blame.step.millimeters).abs() <= 10
      }
    }
  }
}

spec fn is_steady_and_sees(
  survey: Survey,
  pair: Pair,
  step: Step,
  steady: [Int],
  blame: Blame,
) -> Bool {
  ((pair.first == blame.station and steady.has(pair.second))
      or (pair.second == blame.station and steady.has(pair.first)))
    and step.earliest - blame.step.month <= 6
    and blame.step.earliest - step.month <= 6
    and not survey.is_blind_to(pair, blame.station, step)
}

// `steady` lists the stations that are marked. With none, the vote alone decides.
pub fn assign_blame(survey: Survey, steady: [Int]) -> Verdicts {
  claim every blame in result.blames { is_justified(survey, blame) }
  claim every blame in result.blames { heeds_marks(survey, steady, blame) }
  claim every blame in result.blames { is_sized_by_marks(survey, steady, blame) }
  claim every blame in result.blames { is_sized_by_witnesses(steady, blame) }
  claim every blame in result.blames { heeds_outages(survey.ties, blame) }
  claim every blame in result.blames {
    any seen: Sighting { is_seen_in(survey.pairs, seen) and is_dated_by(seen, blame) }
  }

  // No station is ever blamed on the word of one neighbor, or on its own.
  claim every blame in result.blames {
    blame.witnesses is [one, other, ..]
      and one.neighbor != other.neighbor
      and one.neighbor != blame.station
      and other.neighbor != blame.station
  }

  claim every seen in result.refuted { is_denied_at_both_ends(survey, seen) }

  sightings = survey.usable_sightings()
  var blames = List<Blame>(), spent = List<Sighting>()

  // The strongest case goes first, so that its steps can't also be held against its neighbors.
  for lead in sightings.sorted_by(lead => rank(survey, steady, sightings, lead)) {
    if spent.has(lead) { continue }
    blame = make_case(survey, steady, sightings, spent, lead) else continue
    if not is_upheld(survey, steady, blame) { continue }
    for sighting in blame.backers() { spent += sighting.both_ends() }
    blames.push(blame)
  }

  left = sightings_in(survey.pairs).filter(it => it.station < it.neighbor and not spent.has(it))
  refuted = left.filter(it => is_refuted(survey, it))
  Verdicts { blames, unexplained: left.filter(it => not refuted.has(it)), refuted }
}

// A step is only left off the list if two neighbors kept level with each of its stations.
pub spec fn is_denied_at_both_ends(survey: Survey, seen: Sighting) -> Bool {
  level_neighbors(survey, survey.pairs, seen.station, seen.step).size >= 2
    and level_neighbors(survey, survey.pairs, seen.neighbor, seen.reversed().step).size >= 2
}

// A shift shows in all of its station's pairs. Two stations' noise can add up to a step in theirs
// alone, and the more pairs there are, the more often it does.
fn is_refuted(survey: Survey, seen: Sighting) -> Bool {
  claim if result { is_denied_at_both_ends(survey, seen) }

  is_cleared(survey, seen) and is_cleared(survey, seen.reversed()) and has_go_between(survey, seen)
}

// Whether a station's other neighbors say that it didn't move. None of them sees the step, and at
// least two kept level with it, as did no fewer than have a doubtful one.
fn is_cleared(survey: Survey, seen: Sighting) -> Bool {
  claim if result {
    level_neighbors(survey, survey.pairs, seen.station, seen.step).size >= 2
  }

  if survey.pairs.any(pair => confirms(pair, pair.steps, seen)) { return false }
  unsure = survey.pairs.count(pair => confirms(pair, pair.doubtful, seen))
  survey.ties.count_records(survey.dissenters(seen.station, seen.step)) >= max(2, unsure)
}

// Without a third station that can be compared with both, each may have moved along with its own
// neighbors.
fn has_go_between(survey: Survey, seen: Sighting) -> Bool {
  theirs = survey.comparable_neighbors(seen.neighbor, seen.step)
  survey.comparable_neighbors(seen.station, seen.step).any(it => theirs.has(it))
}

// What a mark pins comes first, then the most witnesses, and then the sharpest date, since a
// station's own gap makes its neighbors' separate shifts look like one.
fn rank(survey: Survey, steady: [Int], sightings: [Sighting], lead: Sighting) -> (Bool, Int, Int) {
  blame = make_case(survey, steady, sightings, [], lead) else return (true, 0, 0)
  is_pinned = blame.ruling(survey, steady) is :moved(_)
  (not is_pinned, -blame.witnesses.size, Int(blame.step.month) - blame.step.earliest)
}

pub fn Blame.ruling(self, survey: Survey, steady: [Int]) -> Ruling {
  ruling_on(survey, steady, @station, @step, @backers())
}

fn is_upheld(survey: Survey, steady: [Int], blame: Blame) -> Bool {
  claim if result { heeds_marks(survey, steady, blame) }
  claim if result { is_sized_by_marks(survey, steady, blame) }

  match blame.ruling(survey, steady) {
    :moved(_) => true
    :held(_) | :differs(_) => false
    :open => has_majority(survey, blame)
  }
}

// A station and the neighbors that kept level with it are one camp, and the witnesses are another.
// Either might be the one that moved, so the witnesses have to be the larger.
fn has_majority(survey: Survey, blame: Blame) -> Bool {
  claim if result { is_outvoted(survey, blame) }

  blame.witnesses.size > 1 + survey.ties.count_records(survey.dissenters(blame.station, blame.step))
}

// Gathers the sightings that agree with `lead`. It's none unless two of them are independent.
fn make_case(
  survey: Survey,
  steady: [Int],
  sightings: [Sighting],
  spent: [Sighting],
  lead: Sighting,
) -> Blame? {
  claim if result is some(blame) {
    is_agreed(survey.ties, blame)
      and is_sized_by_witnesses(steady, blame)
      and heeds_outages(survey.ties, blame)
      and every witness in blame.witnesses { sightings.has(witness) }
      and any seen in sightings { is_dated_by(seen, blame) }
  }

  unspent = sightings.filter(it => it.station == lead.station and not spent.has(it))
  backers =
    independent_among(survey.ties, unspent.filter(it => agree(it.step, lead.step)), lead.step)
  settle(survey, steady, lead.station, unspent, try consensus(backers.map(it => it.step)))
}

// A step decides who its witnesses are, and they decide its size, and whether it's dated across an
// outage. So these are worked out by turns, from a `guess`, until none of them changes.
fn settle(
  survey: Survey,
  steady: [Int],
  station: Size,
  sightings: [Sighting],
  guess: Step,
) -> Blame? {
  proved require every seen in sightings { seen.station == station }
  claim if result is some(blame) {
    blame.station == station
      and is_agreed(survey.ties, blame)
      and is_sized_by_witnesses(steady, blame)
      and heeds_outages(survey.ties, blame)
      and every witness in blame.witnesses { sightings.has(witness) }
      and is_dated_from(guess, sightings, blame.step)
  }

  var step = guess, candidates = sightings.list(), outages_tried = List<Size>()
  loop {
    invariant is_dated_from(guess, sightings, step)
    invariant every seen in candidates { sightings.has(seen) }

    agreeing = candidates.filter(it => agree(it.step, step))
    witnesses = independent_among(survey.ties, agreeing, step)
    echoes = agreeing.filter(it => not witnesses.has(it))
    blame = Blame { station, step, witnesses, echoes }
    millimeters = size_of(survey, steady, blame)
    if millimeters != step.millimeters {
      step.millimeters = millimeters
    } else {
      if witnesses.size < 2 { return none }
      outage = overruled_outage(survey.ties, blame) else return blame
      if outages_tried.has(outage.month) { return none }
      outages_tried.push(outage.month)
      step = Step { ..outage, millimeters }
    }

    // One that has stopped agreeing stays out, or two sizes could take turns for ever.
    candidates.retain(it => agree(it.step, step) or not agreeing.has(it))
  }
}

spec fn is_dated_from(guess: Step, sightings: [Sighting], step: Step) -> Bool {
  have_one_date(guess, step) or any seen in sightings {
    have_one_date(seen.step, step) and step.earliest < step.month
  }
}

// A step that most of a blame's witnesses see across one outage of its station's, if the blame has
// another date.
fn overruled_outage(ties: Ties, blame: Blame) -> Step? {
  claim if result is some(step) {
    step.earliest < step.month and blame.witnesses.any(it => it.step == step)
  } else {
    heeds_outages(ties, blame)
  }

  levels = ties.stations[blame.station].levels[..]
  blame.witnesses
    .map(it => it.step)
    .first_where(
      step => not have_one_date(step, blame.step)
        and step.earliest < step.month
        and levels[step.earliest..step.month].all(level => level is none)
        and 2 * blame.witnesses.count(it => have_one_date(it.step, step)) > blame.witnesses.size
    )
}

// The other neighbors may have moved too, so where a steady one differs from them, it's believed.
fn size_of(survey: Survey, steady: [Int], blame: Blame) -> Int {
  claim if result == blame.step.millimeters { is_sized_by_witnesses(steady, blame) }

  middle = median(blame.witnesses.map(it => it.step.millimeters))
  marked = blame.backers().filter(it => steady.has(it.neighbor))
  nearest = marked.min_by(it => (it.step.millimeters - middle).abs()) else return middle
  step = Step { ..blame.step, millimeters: middle }
  is_overruled = (nearest.step.millimeters - middle).abs() > size_tolerance
    and ruling_on(survey, steady, blame.station, step, marked) is :differs(_)
  if is_overruled { nearest.step.millimeters } else { middle }
}

// The date that suits the most steps, and their middle size. A neighbor that had a gap then only
// knows the date roughly, and mustn't make it later.
fn consensus(steps: [Step]) -> Step? {
  month = (try steps.min_by(
    one => (steps.sum(other => months_outside(other, one.month)), one.month)
  )).month
  earliest = try steps.map(step => step.earliest).filter(it => it <= month).max()
  Step { earliest, month, millimeters: median(steps.map(step => step.millimeters)) }
}
