// How findings, months and millimeters are written on the page.
import ../rules/findings { Finding }
import ../rules/network { Network }

const month_names = [
  "Jan", "Feb", "Mar", "Apr", "May", "Jun", "Jul", "Aug", "Sep", "Oct", "Nov", "Dec",
]

pub fn month_label(network: Network, month: Int) -> Text {
  date = network.date(month)
  "{month_names[date.month - 1]} {date.year}"
}

pub fn finding_title(network: Network, finding: Finding) -> Text {
  name = network.name(finding.station())
  if finding is :unresolved(sighting) {
    "{name} or {network.name(sighting.neighbor)}"
  } else {
    "{name}"
  }
}

// The class that gives a finding its color.
pub fn tone(finding: Finding) -> Literal {
  match finding {
    :blamed(_) => "blamed"
    :unresolved(_) => "unresolved"
    :corrected(_) => "corrected"
  }
}

pub fn signed_mm(millimeters: Int) -> Text { "{sign(millimeters)}{millimeters.abs()} mm" }

fn sign(number: Int) -> Str {
  if number > 0 { "+" } else if number < 0 { "−" } else { "" }
}

expect [signed_mm(5), signed_mm(-5), signed_mm(0)] == ["+5 mm", "−5 mm", "0 mm"]
