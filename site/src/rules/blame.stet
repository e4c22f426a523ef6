// What a blame is, and the rules that each one keeps. They're stated here apart from the code
// that's proved to follow them, which is in cases.stet, marks.stet and vote.stet.
import ./pairs { Pair }
import ./series { median }
import ./sightings { Sighting, are_all_independent, is_seen_in }
import ./steps { Step }
import ./testimony { Survey, level_neighbors, shows_no_sign_of }
import ./ties { Ties, has_no_copies }

// `witnesses` are the independent neighbors that agree. `echoes` agree too, but aren't independent
// of the station or of one of the witnesses, so they don't count.
pub data Blame { station: Size, step: Step, witnesses: List<Sighting>, echoes: List<Sighting> }

// Every neighbor that agrees, whether it counts or not.
pub fn Blame.backers(self) -> List<Sighting> { @witnesses + @echoes }

// The rule: at least two neighbors saw the step, and they and the station are all independent.
pub spec fn is_justified(survey: Survey, blame: Blame) -> Bool {
  is_agreed(survey.ties, blame)
    and every witness in blame.witnesses { is_seen_in(survey.pairs, witness) }
}

pub spec fn is_agreed(ties: Ties, blame: Blame) -> Bool {
  blame.witnesses.size >= 2
    and every witness in blame.witnesses {
      witness.station == blame.station and is_alike(witness.step, blame.step)
    }
    and are_all_independent(ties, blame.witnesses, blame.step)
}

// The months in which each may have come are at most six apart, they go the same way, and neither
// is more than twice the other.
spec fn is_alike(seen: Step, step: Step) -> Bool {
  seen.earliest - step.month <= 6
    and step.earliest - seen.month <= 6
    and if step.millimeters > 0 {
      step.millimeters <= 2 * seen.millimeters <= 4 * step.millimeters
    } else {
      4 * step.millimeters <= 2 * seen.millimeters <= step.millimeters
    }
}

// A blame's size is the middle one of its witnesses'. It's only another if a steady neighbor gives
// that size, and every steady one that agrees is over 10 mm from the middle.
pub spec fn is_sized_by_witnesses(steady: [Int], blame: Blame) -> Bool {
  middle = median(blame.witnesses.map(it => it.step.millimeters))
  marked = (blame.witnesses + blame.echoes).filter(it => steady.has(it.neighbor))
  blame.step.millimeters == middle
    or (marked.any(it => it.step.millimeters == blame.step.millimeters)
      and marked.all(it => (it.step.millimeters - middle).abs() > 10))
}

// A blame takes its month from one of its own station's steps, and is no vaguer than that step.
pub spec fn is_dated_by(seen: Sighting, blame: Blame) -> Bool {
  seen.station == blame.station
    and seen.step.month == blame.step.month
    and blame.step.earliest <= blame.step.month
    and if seen.step.earliest <= seen.step.month { seen.step.earliest <= blame.step.earliest }
}

// Where most of the witnesses see the step across one outage of the station's, from its last
// reading before to its first month back, that's the blame's date.
pub spec fn heeds_outages(ties: Ties, blame: Blame) -> Bool {
  levels = ties.stations.get(blame.station)?.levels else return false
  every from in 0..levels.size {
    every back in from + 1..levels.size {
      across = blame.witnesses.count(it => it.step.earliest == from and it.step.month == back)
      if levels[from..back].all(level => level is none) and 2 * across > blame.witnesses.size {
        blame.step.earliest == from and blame.step.month == back
      }
    }
  }
}

// The majority rule: the witnesses outnumber the station and the neighbors that kept level with it.
// If some of those are copies, at least one of them counts.
pub spec fn is_outvoted(survey: Survey, blame: Blame) -> Bool {
  level = level_neighbors(survey, survey.pairs, blame.station, blame.step)
  blame.witnesses.size > 1 + min(1, level.size)
    and if has_no_copies(survey.ties, level) { blame.witnesses.size > 1 + level.size }
}

// The rule for marks: a steady station isn't blamed. For any other, a steady neighbor that saw the
// step allows the blame, and one that kept level forbids it. With both or neither, it's the vote.
pub spec fn heeds_marks(survey: Survey, steady: [Int], blame: Blame) -> Bool {
  one_saw_it = any seen in blame.witnesses + blame.echoes { steady.has(seen.neighbor) }
  one_kept_level = any pair in survey.pairs { is_steady_and_level(survey, pair, steady, blame) }
  not steady.has(blame.station)
    and if one_saw_it == one_kept_level { is_outvoted(survey, blame) } else { one_saw_it }
}

spec fn is_steady_and_level(survey: Survey, pair: Pair, steady: [Int], blame: Blame) -> Bool {
  ((pair.first == blame.station and steady.has(pair.second))
      or (pair.second == blame.station and steady.has(pair.first)))
    and shows_no_sign_of(survey, pair, blame.station, blame.step)
}

// Where steady neighbors see a step of any size or direction at a blame's date, and none kept
// level, the blame is within 10 mm of what one of them saw.
pub spec fn is_sized_by_marks(survey: Survey, steady: [Int], blame: Blame) -> Bool {
  one_saw_a_step = any pair in survey.pairs {
    any step in pair.steps { is_steady_and_sees(survey, pair, step, steady, blame) }
  }

  one_kept_level = any pair in survey.pairs { is_steady_and_level(survey, pair, steady, blame) }
  if one_saw_a_step and not one_kept_level {
    any pair in survey.pairs {
      any step in pair.steps {
        rise = if pair.first == blame.station { step.millimeters } else { -step.millimeters }
        is_steady_and_sees(survey, pair, step, steady, blame)
          and (rise - blame.step.millimeters).abs() <= 10
      }
    }
  }
}

spec fn is_steady_and_sees(
  survey: Survey,
  pair: Pair,
  step: Step,
  steady: [Int],
  blame: Blame,
) -> Bool {
  ((pair.first == blame.station and steady.has(pair.second))
      or (pair.second == blame.station and steady.has(pair.first)))
    and step.earliest - blame.step.month <= 6
    and blame.step.earliest - step.month <= 6
    and not survey.is_blind_to(pair, blame.station, step)
}
