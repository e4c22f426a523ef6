// Builds the case against a station. A step decides who its witnesses are, and they decide its size
// and date, so these start from a guess and are worked out by turns.
import ./blame { Blame, heeds_outages, is_agreed, is_dated_by, is_sized_by_witnesses }
import ./marks { ruling_on }
import ./series { median }
import ./sightings { Sighting, independent_among }
import ./steps { Step, agree, coincide, have_one_date, months_outside }
import ./testimony { Survey, is_usable }
import ./ties { Ties }

// Gathers the sightings that agree with `lead`. It's none unless two of them are independent.
pub fn make_case(
  survey: Survey,
  steady: [Int],
  sightings: [Sighting],
  spent: [Sighting],
  lead: Sighting,
) -> Blame? {
  proved require every seen in sightings { is_usable(survey, seen) }
  claim if result is some(blame) {
    is_agreed(survey.ties, blame)
      and is_sized_by_witnesses(steady, blame)
      and heeds_outages(survey.ties, blame)
      and every witness in blame.witnesses { sightings.has(witness) }
      and any seen in sightings { is_dated_by(seen, blame) }
  }

  candidates = sightings.filter(it => it.station == lead.station and not spent.has(it))
  agreeing = candidates.filter(it => agree(it.step, lead.step))
  guess = try first_guess(independent_among(survey.ties, agreeing, lead.step).map(it => it.step))
  settle_date(survey, steady, Case { station: lead.station, step: guess, candidates })
}

// The date that suits the most steps, and their middle size. A neighbor that had a gap then only
// knows the date roughly, and mustn't make it later.
fn first_guess(steps: [Step]) -> Step? {
  month = (try steps.min_by(
    one => (steps.sum(other => months_outside(other, one.month)), one.month)
  )).month
  earliest = try steps.map(step => step.earliest).filter(it => it <= month).max()
  Step { earliest, month, millimeters: median(steps.map(step => step.millimeters)) }
}

// A step as it stands so far, and those of the station's sightings that may still back it.
type Case { station: Size, step: Step, candidates: List<Sighting> }
  claim every seen in @candidates { seen.station == @station }

// A candidate that stops agreeing is out for good.
fn Case.move_to(edit self, step: Step) {
  @candidates = @candidates.filter(it => agree(it.step, step) or not agree(it.step, @step))
  @step = step
}

fn Case.blame(self, ties: Ties) -> Blame {
  agreeing = @candidates.filter(it => agree(it.step, @step))
  witnesses = independent_among(ties, agreeing, @step)
  echoes = agreeing.filter(it => not witnesses.has(it))
  Blame { station: @station, step: @step, witnesses, echoes }
}

// Moves the date to the outage that most of the witnesses see the step across, if there is one. The
// new date may have other witnesses, so a case that comes back to an outage is given up.
fn settle_date(survey: Survey, steady: [Int], take case: Case) -> Blame? {
  proved require every seen in case.candidates { is_usable(survey, seen) }
  claim if result is some(blame) {
    blame.station == old case.station
      and is_agreed(survey.ties, blame)
      and is_sized_by_witnesses(steady, blame)
      and heeds_outages(survey.ties, blame)
      and every witness in blame.witnesses { (old case).candidates.has(witness) }
      and is_dated_from(old case, blame.step)
  }

  var outages_tried = List<Size>()
  loop {
    invariant case.station == old case.station and is_dated_from(old case, case.step)
    invariant every seen in case.candidates { (old case).candidates.has(seen) }

    blame = settle_size(survey, steady, edit case)
    if blame.witnesses.size < 2 { return none }
    outage = overruled_outage(survey.ties, blame) else return blame
    if outages_tried.has(outage.month) { return none }
    outages_tried.push(outage.month)
    case.move_to(Step { ..outage, millimeters: blame.step.millimeters })
  }
}

spec fn is_dated_from(first: Case, step: Step) -> Bool {
  have_one_date(first.step, step) or any seen in first.candidates {
    have_one_date(seen.step, step) and step.earliest < step.month
  }
}

// A step that most of a blame's witnesses see across one outage of its station's, if the blame has
// another date.
fn overruled_outage(ties: Ties, blame: Blame) -> Step? {
  claim if result is some(step) {
    step.earliest < step.month and blame.witnesses.any(it => it.step == step)
  } else {
    heeds_outages(ties, blame)
  }

  levels = ties.stations[blame.station].levels[..]
  blame.witnesses
    .map(it => it.step)
    .first_where(
      step => not have_one_date(step, blame.step)
        and step.earliest < step.month
        and levels[step.earliest..step.month].all(level => level is none)
        and 2 * blame.witnesses.count(it => have_one_date(it.step, step)) > blame.witnesses.size
    )
}

// Resizes the step until its witnesses give it the size that it has. The size only changes when
// those that agree do, and no candidate can start or stop agreeing twice, so this ends.
fn settle_size(survey: Survey, steady: [Int], edit case: Case) -> Blame {
  proved require every seen in case.candidates { is_usable(survey, seen) }
  claim case.station == old case.station and have_one_date(case.step, old case.step)
  claim every seen in case.candidates { (old case).candidates.has(seen) }
  claim result.station == case.station and result.step == case.step
  claim every witness in result.witnesses { case.candidates.has(witness) }
  claim if result.witnesses.size >= 2 { is_agreed(survey.ties, result) }
  claim is_sized_by_witnesses(steady, result)

  loop {
    invariant every seen in case.candidates { (old case).candidates.has(seen) }

    blame = case.blame(survey.ties)
    millimeters = size_of(survey, steady, blame)
    if millimeters == case.step.millimeters { return blame }
    case.move_to(Step { ..case.step, millimeters })
  }
}

// The other neighbors may have moved too, so where the steady ones differ from the witnesses'
// middle size, the nearest of them is believed.
fn size_of(survey: Survey, steady: [Int], blame: Blame) -> Int {
  proved require every seen in blame.backers() {
    is_usable(survey, seen) and seen.station == blame.station and coincide(seen.step, blame.step)
  }

  claim if result == blame.step.millimeters { is_sized_by_witnesses(steady, blame) }

  middle = median(blame.witnesses.map(it => it.step.millimeters))
  marked = blame.backers().filter(it => steady.has(it.neighbor))
  nearest = marked.min_by(it => (it.step.millimeters - middle).abs()) else return middle
  step = Step { ..blame.step, millimeters: middle }
  is_overruled = ruling_on(survey, steady, blame.station, step, marked) is :differs(_)
  if is_overruled { nearest.step.millimeters } else { middle }
}
