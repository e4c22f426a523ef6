// Works out which station the steps of several pairs have in common.
import ./marks { Ruling, ruling_on, size_tolerance }
import ./pairs { Pair }
import ./series { median }
import ./sightings {
  Sighting, are_all_independent, independent_among, is_seen_in, sightings_in, testimony_in,
}
import ./steps { Step, agree, have_one_date, months_outside }
import ./stretches { has_readings_round }
import ./ties { Ties, has_no_copies }

// `witnesses` are the independent neighbors that agree. `echoes` agree too, but aren't independent
// of the station or of one of the witnesses, so they don't count.
pub data Blame { station: Size, step: Step, witnesses: List<Sighting>, echoes: List<Sighting> }

// Every neighbor that agrees, whether it counts or not.
pub fn Blame.backers(self) -> List<Sighting> { @witnesses + @echoes }

// Each step of a pair backs one blame, is `refuted` by both of its stations' other neighbors, or
// else is `unexplained`.
pub data Verdicts { blames: List<Blame>, unexplained: List<Sighting>, refuted: List<Sighting> }

// The rule: at least two neighbors saw the step, and they and the station are all independent.
pub spec fn is_justified(ties: Ties, pairs: [Pair], blame: Blame) -> Bool {
  is_agreed(ties, blame) and every witness in blame.witnesses { is_seen_in(pairs, witness) }
}

spec fn is_agreed(ties: Ties, blame: Blame) -> Bool {
  blame.witnesses.size >= 2
    and every witness in blame.witnesses {
      witness.station == blame.station and is_alike(witness.step, blame.step)
    }
    and are_all_independent(ties, blame.witnesses, blame.step)
}

// The months in which each may have come are at most six apart, they go the same way, and neither
// is more than twice the other.
spec fn is_alike(seen: Step, step: Step) -> Bool {
  seen.earliest - step.month <= 6
    and step.earliest - seen.month <= 6
    and if step.millimeters > 0 {
      step.millimeters <= 2 * seen.millimeters <= 4 * step.millimeters
    } else {
      4 * step.millimeters <= 2 * seen.millimeters <= step.millimeters
    }
}

// A blame's size is the middle one of its witnesses'. It's only another if a steady neighbor gives
// that size, and every steady one that agrees is over 10 mm from the middle.
pub spec fn is_sized_by_witnesses(steady: [Int], blame: Blame) -> Bool {
  middle = median(blame.witnesses.map(it => it.step.millimeters))
  marked = (blame.witnesses + blame.echoes).filter(it => steady.has(it.neighbor))
  blame.step.millimeters == middle
    or (marked.any(it => it.step.millimeters == blame.step.millimeters)
      and marked.all(it => (it.step.millimeters - middle).abs() > 10))
}

// A blame takes its month from one of its own station's steps, and is no vaguer than that step.
pub spec fn is_dated_by(seen: Sighting, blame: Blame) -> Bool {
  seen.station == blame.station
    and seen.step.month == blame.step.month
    and blame.step.earliest <= blame.step.month
    and if seen.step.earliest <= seen.step.month { seen.step.earliest <= blame.step.earliest }
}

// Where most of the witnesses see the step across one outage of the station's, from its last
// reading before to its first month back, that's the blame's date.
pub spec fn heeds_outages(ties: Ties, blame: Blame) -> Bool {
  levels = ties.stations.get(blame.station)?.levels else return false
  every from in 0..levels.size {
    every back in from + 1..levels.size {
      across = blame.witnesses.count(it => it.step.earliest == from and it.step.month == back)
      if levels[from..back].all(level => level is none) and 2 * across > blame.witnesses.size {
        blame.step.earliest == from and blame.step.month == back
      }
    }
  }
}

// The majority rule: the witnesses outnumber the station and the neighbors that kept level with it.
// If some of those are copies, at least one of them counts.
pub spec fn is_outvoted(ties: Ties, pairs: [Pair], blame: Blame) -> Bool {
  level = level_neighbors(ties, pairs, blame.station, blame.step)
  blame.witnesses.size > 1 + min(1, level.size)
    and if has_no_copies(ties, level) { blame.witnesses.size > 1 + level.size }
}

spec fn level_neighbors(ties: Ties, pairs: [Pair], station: Int, step: Step) -> [Int] {
  pairs
    .filter(pair => kept_level(ties, pair, station, step))
    .map(pair => if pair.second == station { Int(pair.first) } else { Int(pair.second) })
}

// Only an independent neighbor has a vote.
spec fn kept_level(ties: Ties, pair: Pair, station: Int, step: Step) -> Bool {
  (pair.first == station or pair.second == station)
    and ties.are_independent(pair.first, pair.second, step)
    and shows_no_sign_of(pair, station, step)
}

// A pair had the readings to show a step of this size, and has no sign of one.
spec fn shows_no_sign_of(pair: Pair, station: Int, step: Step) -> Bool {
  every seen in pair.steps + pair.doubtful {
    seen.earliest - step.month > 6 or step.earliest - seen.month > 6
  }
    and has_readings_round(pair.difference, step.month)
    and pair.smallest_step <= step.millimeters.abs()
    and not pair.is_blind_to(station, step)
    and pair.falls_short_of(station, step)
}

// The rule for marks: a steady station isn't blamed. For any other, a steady neighbor that saw the
// step allows the blame, and one that kept level forbids it. With both or neither, it's the vote.
pub spec fn heeds_marks(ties: Ties, pairs: [Pair], steady: [Int], blame: Blame) -> Bool {
  one_saw_it = any seen in blame.witnesses + blame.echoes { steady.has(seen.neighbor) }
  one_kept_level = any pair in pairs { is_steady_and_level(pair, steady, blame) }
  not steady.has(blame.station)
    and if one_saw_it == one_kept_level { is_outvoted(ties, pairs, blame) } else { one_saw_it }
}

spec fn is_steady_and_level(pair: Pair, steady: [Int], blame: Blame) -> Bool {
  ((pair.first == blame.station and steady.has(pair.second))
      or (pair.second == blame.station and steady.has(pair.first)))
    and shows_no_sign_of(pair, blame.station, blame.step)
}

// Where steady neighbors see a step of any size or direction at a blame's date, and none kept
// level, the blame is within 10 mm of what one of them saw.
pub spec fn is_sized_by_marks(pairs: [Pair], steady: [Int], blame: Blame) -> Bool {
  one_saw_a_step = any pair in pairs {
    any step in pair.steps { is_steady_and_sees(pair, step, steady, blame) }
  }

  one_kept_level = any pair in pairs { is_steady_and_level(pair, steady, blame) }
  if one_saw_a_step and not one_kept_level {
    any pair in pairs {
      any step in pair.steps {
        rise = if pair.first == blame.station { step.millimeters } else { -step.millimeters }
        is_steady_and_sees(pair, step, steady, blame)
          and (rise - blame.step.millimeters).abs() <= 10
      }
    }
  }
}

spec fn is_steady_and_sees(pair: Pair, step: Step, steady: [Int], blame: Blame) -> Bool {
  ((pair.first == blame.station and steady.has(pair.second))
      or (pair.second == blame.station and steady.has(pair.first)))
    and step.earliest - blame.step.month <= 6
    and blame.step.earliest - step.month <= 6
    and not pair.is_blind_to(blame.station, step)
}

// `steady` lists the stations that are marked. With none, the vote alone decides.
pub fn assign_blame(ties: Ties, pairs: [Pair], steady: [Int]) -> Verdicts {
  claim every blame in result.blames { is_justified(ties, pairs, blame) }
  claim every blame in result.blames { heeds_marks(ties, pairs, steady, blame) }
  claim every blame in result.blames { is_sized_by_marks(pairs, steady, blame) }
  claim every blame in result.blames { is_sized_by_witnesses(steady, blame) }
  claim every blame in result.blames { heeds_outages(ties, blame) }
  claim every blame in result.blames {
    any seen: Sighting { is_seen_in(pairs, seen) and is_dated_by(seen, blame) }
  }

  // No station is ever blamed on the word of one neighbor, or on its own.
  claim every blame in result.blames {
    blame.witnesses is [one, other, ..]
      and one.neighbor != other.neighbor
      and one.neighbor != blame.station
      and other.neighbor != blame.station
  }

  claim every seen in result.refuted { is_denied_at_both_ends(ties, pairs, seen) }

  sightings = testimony_in(pairs)
  var blames = List<Blame>(), spent = List<Sighting>()

  // The strongest case goes first, so that its steps can't also be held against its neighbors.
  for lead in sightings.sorted_by(lead => rank(ties, pairs, steady, sightings, lead)) {
    if spent.has(lead) { continue }
    blame = make_case(ties, pairs, steady, sightings, spent, lead) else continue
    if not is_upheld(ties, pairs, steady, blame) { continue }
    for sighting in blame.backers() { spent += sighting.both_ends() }
    blames.push(blame)
  }

  left = sightings_in(pairs).filter(it => it.station < it.neighbor and not spent.has(it))
  refuted = left.filter(it => is_refuted(ties, pairs, it))
  Verdicts { blames, unexplained: left.filter(it => not refuted.has(it)), refuted }
}

// A step is only left off the list if two neighbors kept level with each of its stations.
pub spec fn is_denied_at_both_ends(ties: Ties, pairs: [Pair], seen: Sighting) -> Bool {
  level_neighbors(ties, pairs, seen.station, seen.step).size >= 2
    and level_neighbors(ties, pairs, seen.neighbor, seen.reversed().step).size >= 2
}

// A shift shows in all of its station's pairs. Two stations' noise can add up to a step in theirs
// alone, and the more pairs there are, the more often it does.
fn is_refuted(ties: Ties, pairs: [Pair], seen: Sighting) -> Bool {
  claim if result { is_denied_at_both_ends(ties, pairs, seen) }

  is_cleared(ties, pairs, seen)
    and is_cleared(ties, pairs, seen.reversed())
    and has_go_between(pairs, seen)
}

// Whether a station's other neighbors say that it didn't move. None of them sees the step, and at
// least two kept level with it, as did no fewer than have a doubtful one.
fn is_cleared(ties: Ties, pairs: [Pair], seen: Sighting) -> Bool {
  claim if result {
    level_neighbors(ties, pairs, seen.station, seen.step).size >= 2
  }

  if pairs.any(pair => confirms(pair, pair.steps, seen)) { return false }
  unsure = pairs.count(pair => confirms(pair, pair.doubtful, seen))
  ties.count_records(dissenters(ties, pairs, seen.station, seen.step)) >= max(2, unsure)
}

// Whether a pair is another of the station's, and one of these steps of it agrees with the
// sighting.
fn confirms(pair: Pair, steps: [Step], seen: Sighting) -> Bool {
  pair.has(seen.station)
    and not pair.has(seen.neighbor)
    and steps.any(step => agree(pair.step_from(seen.station, step), seen.step))
}

// Without a third station that can be compared with both, each may have moved along with its own
// neighbors.
fn has_go_between(pairs: [Pair], seen: Sighting) -> Bool {
  theirs = compared_with(pairs, seen.neighbor, seen.step)
  compared_with(pairs, seen.station, seen.step).any(it => theirs.has(it))
}

fn compared_with(pairs: [Pair], station: Int, step: Step) -> List<Int> {
  pairs
    .filter(pair => pair.has(station) and pair.change_at(station, step) is not none)
    .map(pair => pair.other_than(station))
}

// What a mark pins comes first, then the most witnesses, and then the sharpest date, since a
// station's own gap makes its neighbors' separate shifts look like one.
fn rank(
  ties: Ties,
  pairs: [Pair],
  steady: [Int],
  sightings: [Sighting],
  lead: Sighting,
) -> (Bool, Int, Int) {
  blame = make_case(ties, pairs, steady, sightings, [], lead) else return (true, 0, 0)
  is_pinned = blame.ruling(steady, pairs) is :moved(_)
  (not is_pinned, -blame.witnesses.size, Int(blame.step.month) - blame.step.earliest)
}

pub fn Blame.ruling(self, steady: [Int], pairs: [Pair]) -> Ruling {
  ruling_on(steady, pairs, @station, @step, @backers())
}

fn is_upheld(ties: Ties, pairs: [Pair], steady: [Int], blame: Blame) -> Bool {
  claim if result { heeds_marks(ties, pairs, steady, blame) }
  claim if result { is_sized_by_marks(pairs, steady, blame) }

  match blame.ruling(steady, pairs) {
    :moved(_) => true
    :held(_) | :differs(_) => false
    :open => has_majority(ties, pairs, blame)
  }
}

// A station and the neighbors that kept level with it are one camp, and the witnesses are another.
// Either might be the one that moved, so the witnesses have to be the larger.
fn has_majority(ties: Ties, pairs: [Pair], blame: Blame) -> Bool {
  claim if result { is_outvoted(ties, pairs, blame) }

  blame.witnesses.size > 1 + ties.count_records(dissenters(ties, pairs, blame.station, blame.step))
}

fn dissenters(ties: Ties, pairs: [Pair], station: Int, step: Step) -> List<Int> {
  claim result == level_neighbors(ties, pairs, station, step)

  var neighbors = List<Int>()
  for at, pair in pairs {
    invariant neighbors == level_neighbors(ties, pairs[..at], station, step)

    if speaks_against(ties, pair, station, step) { neighbors.push(pair.other_than(station)) }
  }

  neighbors
}

// Gathers the sightings that agree with `lead`. It's none unless two of them are independent.
fn make_case(
  ties: Ties,
  pairs: [Pair],
  steady: [Int],
  sightings: [Sighting],
  spent: [Sighting],
  lead: Sighting,
) -> Blame? {
  claim if result is some(blame) {
    is_agreed(ties, blame)
      and is_sized_by_witnesses(steady, blame)
      and heeds_outages(ties, blame)
      and every witness in blame.witnesses { sightings.has(witness) }
      and any seen in sightings { is_dated_by(seen, blame) }
  }

  unspent = sightings.filter(it => it.station == lead.station and not spent.has(it))
  backers = independent_among(ties, unspent.filter(it => agree(it.step, lead.step)), lead.step)
  settle(ties, pairs, steady, lead.station, unspent, try consensus(backers.map(it => it.step)))
}

// A step decides who its witnesses are, and they decide its size, and whether it's dated across an
// outage. So these are worked out by turns, from a `guess`, until none of them changes.
fn settle(
  ties: Ties,
  pairs: [Pair],
  steady: [Int],
  station: Size,
  sightings: [Sighting],
  guess: Step,
) -> Blame? {
  proved require every seen in sightings { seen.station == station }
  claim if result is some(blame) {
    blame.station == station
      and is_agreed(ties, blame)
      and is_sized_by_witnesses(steady, blame)
      and heeds_outages(ties, blame)
      and every witness in blame.witnesses { sightings.has(witness) }
      and is_dated_from(guess, sightings, blame.step)
  }

  var step = guess, candidates = sightings.list(), outages_tried = List<Size>()
  loop {
    invariant is_dated_from(guess, sightings, step)
    invariant every seen in candidates { sightings.has(seen) }

    agreeing = candidates.filter(it => agree(it.step, step))
    witnesses = independent_among(ties, agreeing, step)
    echoes = agreeing.filter(it => not witnesses.has(it))
    blame = Blame { station, step, witnesses, echoes }
    millimeters = size_of(pairs, steady, blame)
    if millimeters != step.millimeters {
      step.millimeters = millimeters
    } else {
      if witnesses.size < 2 { return none }
      outage = overruled_outage(ties, blame) else return blame
      if outages_tried.has(outage.month) { return none }
      outages_tried.push(outage.month)
      step = Step { ..outage, millimeters }
    }

    // One that has stopped agreeing stays out, or two sizes could take turns for ever.
    candidates.retain(it => agree(it.step, step) or not agreeing.has(it))
  }
}

spec fn is_dated_from(guess: Step, sightings: [Sighting], step: Step) -> Bool {
  have_one_date(guess, step) or any seen in sightings {
    have_one_date(seen.step, step) and step.earliest < step.month
  }
}

// A step that most of a blame's witnesses see across one outage of its station's, if the blame has
// another date.
fn overruled_outage(ties: Ties, blame: Blame) -> Step? {
  claim if result is some(step) {
    step.earliest < step.month and blame.witnesses.any(it => it.step == step)
  } else {
    heeds_outages(ties, blame)
  }

  levels = ties.stations[blame.station].levels[..]
  blame.witnesses
    .map(it => it.step)
    .first_where(
      step => not have_one_date(step, blame.step)
        and step.earliest < step.month
        and levels[step.earliest..step.month].all(level => level is none)
        and 2 * blame.witnesses.count(it => have_one_date(it.step, step)) > blame.witnesses.size
    )
}

// The other neighbors may have moved too, so where a steady one differs from them, it's believed.
fn size_of(pairs: [Pair], steady: [Int], blame: Blame) -> Int {
  claim if result == blame.step.millimeters { is_sized_by_witnesses(steady, blame) }

  middle = median(blame.witnesses.map(it => it.step.millimeters))
  marked = blame.backers().filter(it => steady.has(it.neighbor))
  nearest = marked.min_by(it => (it.step.millimeters - middle).abs()) else return middle
  step = Step { ..blame.step, millimeters: middle }
  is_overruled = (nearest.step.millimeters - middle).abs() > size_tolerance
    and ruling_on(steady, pairs, blame.station, step, marked) is :differs(_)
  if is_overruled { nearest.step.millimeters } else { middle }
}

// The date that suits the most steps, and their middle size. A neighbor that had a gap then only
// knows the date roughly, and mustn't make it later.
fn consensus(steps: [Step]) -> Step? {
  month = (try steps.min_by(
    one => (steps.sum(other => months_outside(other, one.month)), one.month)
  )).month
  earliest = try steps.map(step => step.earliest).filter(it => it <= month).max()
  Step { earliest, month, millimeters: median(steps.map(step => step.millimeters)) }
}

// Whether an independent neighbor was placed to see a station's step, and saw none.
pub fn speaks_against(ties: Ties, pair: Pair, station: Int, step: Step) -> Bool {
  claim result == kept_level(ties, pair, station, step)

  pair.has(station)
    and ties.are_independent(pair.first, pair.second, step)
    and pair.stays_level_at(station, step)
}
