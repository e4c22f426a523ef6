// How findings, months and millimeters are written on the page.
import ../rules/dismissals { Subject }
import ../rules/findings { Finding }
import ../rules/loading { Losses }
import ../rules/network { Network }

const month_names = [
  "Jan", "Feb", "Mar", "Apr", "May", "Jun", "Jul", "Aug", "Sep", "Oct", "Nov", "Dec",
]

pub fn month_label(network: Network, month: Int) -> Text {
  date = network.date(month)
  "{month_names[date.month - 1]} {date.year}"
}

pub fn months_label(network: Network, first: Int, last: Int) -> Text {
  from = month_label(network, first)
  if first == last { from } else { "{from} to {month_label(network, last)}" }
}

pub fn describe_network(network: Network) -> Text {
  dates = "{month_label(network, 0)} to {month_label(network, network.months - 1)}"
  "{network.stations.size} stations · {dates} · {network.notes.size.with_noun("note", "notes")}"
}

pub fn describe_decisions(corrections: Int, others: Int) -> Text {
  noun = if others == 0 { "correction" } else { "decision" }
  (corrections + others).with_noun(noun, "{noun}s")
}

// It's blank if nothing is lost.
pub fn describe_losses(lost: Losses) -> Text {
  counts = [
    (lost.positions, "position"),
    (lost.benchmarks, "benchmark"),
    (lost.marks, "steady mark"),
    (lost.notes, "note"),
  ]
  counts
    .filter(((count, _)) => count > 0)
    .map(((count, noun)) => count.with_noun(noun, "{noun}s"))
    .join(", ")
}

pub fn finding_title(network: Network, finding: Finding) -> Text {
  name = network.name(finding.station())
  if finding.other_station() is some(other) { "{name} or {network.name(other)}" } else { "{name}" }
}

// Such as "Ansel is steady", or "Ansel, Kelda and Tarn are steady".
pub fn describe_marks(network: Network, stations: [Int]) -> Text {
  names = stations.map(it => "{network.name(it)}")
  (others, last) = (names[..names.size - 1], names[names.size - 1])
  if others.is_empty() { "{last} is steady" } else { "{others.join(", ")} and {last} are steady" }
}

// Such as "a blame of +40 mm in Jan 1980".
pub fn describe_subject(network: Network, subject: Subject) -> Text {
  size = subject.step.millimeters
  what = match subject.kind {
    :blame => "a blame of {signed_mm(size)}"
    :warning => "a warning of {signed_mm(size)}"
    :unresolved(_) => "an unresolved step of {size.abs()} mm"
  }

  "{what} in {month_label(network, subject.step.month)}"
}

// The class that gives a finding its color.
pub fn tone(finding: Finding) -> Literal {
  match finding {
    :blamed(_) => "blamed"
    :unresolved(_) => "unresolved"
    :warned(_) => "warned"
    :corrected(_) => "corrected"
    :set_aside(_) => "set-aside"
    :dismissed(_, _) | :lapsed(_) => "dismissed"
  }
}

pub fn signed_mm(millimeters: Int) -> Text { "{sign(millimeters)}{millimeters.abs()} mm" }

pub fn rate_label(per_decade: F64?) -> Text {
  tenths = (10.0 * (per_decade else return "–")).round().to_int_clamped()
  "{sign(tenths)}{tenths.abs() / 10}.{tenths.abs() % 10} mm"
}

fn sign(number: Int) -> Str {
  if number > 0 { "+" } else if number < 0 { "−" } else { "" }
}

expect [signed_mm(5), signed_mm(-5), signed_mm(0)] == ["+5 mm", "−5 mm", "0 mm"]
expect [rate_label(-0.96), rate_label(-0.04), rate_label(none)] == ["−1.0 mm", "0.0 mm", "–"]
