// Builds the case against a station: who its witnesses are, and the step's size and date.
import ./blame { Blame, heeds_outages, is_agreed, is_dated_by, is_sized_by_witnesses }
import ./marks { ruling_on, size_tolerance }
import ./series { median }
import ./sightings { Sighting, independent_among }
import ./steps { Step, agree, have_one_date, months_outside }
import ./testimony { Survey }
import ./ties { Ties }

// Gathers the sightings that agree with `lead`. It's none unless two of them are independent.
pub fn make_case(
  survey: Survey,
  steady: [Int],
  sightings: [Sighting],
  spent: [Sighting],
  lead: Sighting,
) -> Blame? {
  claim if result is some(blame) {
    is_agreed(survey.ties, blame)
      and is_sized_by_witnesses(steady, blame)
      and heeds_outages(survey.ties, blame)
      and every witness in blame.witnesses { sightings.has(witness) }
      and any seen in sightings { is_dated_by(seen, blame) }
  }

  unspent = sightings.filter(it => it.station == lead.station and not spent.has(it))
  backers =
    independent_among(survey.ties, unspent.filter(it => agree(it.step, lead.step)), lead.step)
  settle(survey, steady, lead.station, unspent, try consensus(backers.map(it => it.step)))
}

// A step decides who its witnesses are, and they decide its size, and whether it's dated across an
// outage. So these are worked out by turns, from a `guess`, until none of them changes.
fn settle(
  survey: Survey,
  steady: [Int],
  station: Size,
  sightings: [Sighting],
  guess: Step,
) -> Blame? {
  proved require every seen in sightings { seen.station == station }
  claim if result is some(blame) {
    blame.station == station
      and is_agreed(survey.ties, blame)
      and is_sized_by_witnesses(steady, blame)
      and heeds_outages(survey.ties, blame)
      and every witness in blame.witnesses { sightings.has(witness) }
      and is_dated_from(guess, sightings, blame.step)
  }

  var step = guess, candidates = sightings.list(), outages_tried = List<Size>()
  loop {
    invariant is_dated_from(guess, sightings, step)
    invariant every seen in candidates { sightings.has(seen) }

    agreeing = candidates.filter(it => agree(it.step, step))
    witnesses = independent_among(survey.ties, agreeing, step)
    echoes = agreeing.filter(it => not witnesses.has(it))
    blame = Blame { station, step, witnesses, echoes }
    millimeters = size_of(survey, steady, blame)
    if millimeters != step.millimeters {
      step.millimeters = millimeters
    } else {
      if witnesses.size < 2 { return none }
      outage = overruled_outage(survey.ties, blame) else return blame
      if outages_tried.has(outage.month) { return none }
      outages_tried.push(outage.month)
      step = Step { ..outage, millimeters }
    }

    // One that has stopped agreeing stays out, or two sizes could take turns for ever.
    candidates.retain(it => agree(it.step, step) or not agreeing.has(it))
  }
}

spec fn is_dated_from(guess: Step, sightings: [Sighting], step: Step) -> Bool {
  have_one_date(guess, step) or any seen in sightings {
    have_one_date(seen.step, step) and step.earliest < step.month
  }
}

// A step that most of a blame's witnesses see across one outage of its station's, if the blame has
// another date.
fn overruled_outage(ties: Ties, blame: Blame) -> Step? {
  claim if result is some(step) {
    step.earliest < step.month and blame.witnesses.any(it => it.step == step)
  } else {
    heeds_outages(ties, blame)
  }

  levels = ties.stations[blame.station].levels[..]
  blame.witnesses
    .map(it => it.step)
    .first_where(
      step => not have_one_date(step, blame.step)
        and step.earliest < step.month
        and levels[step.earliest..step.month].all(level => level is none)
        and 2 * blame.witnesses.count(it => have_one_date(it.step, step)) > blame.witnesses.size
    )
}

// The other neighbors may have moved too, so where a steady one differs from them, it's believed.
fn size_of(survey: Survey, steady: [Int], blame: Blame) -> Int {
  claim if result == blame.step.millimeters { is_sized_by_witnesses(steady, blame) }

  middle = median(blame.witnesses.map(it => it.step.millimeters))
  marked = blame.backers().filter(it => steady.has(it.neighbor))
  nearest = marked.min_by(it => (it.step.millimeters - middle).abs()) else return middle
  step = Step { ..blame.step, millimeters: middle }
  is_overruled = (nearest.step.millimeters - middle).abs() > size_tolerance
    and ruling_on(survey, steady, blame.station, step, marked) is :differs(_)
  if is_overruled { nearest.step.millimeters } else { middle }
}

// The date that suits the most steps, and their middle size. A neighbor that had a gap then only
// knows the date roughly, and mustn't make it later.
fn consensus(steps: [Step]) -> Step? {
  month = (try steps.min_by(
    one => (steps.sum(other => months_outside(other, one.month)), one.month)
  )).month
  earliest = try steps.map(step => step.earliest).filter(it => it <= month).max()
  Step { earliest, month, millimeters: median(steps.map(step => step.millimeters)) }
}
