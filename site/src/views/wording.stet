// How months and millimeters are written on the page.
import ../rules/network { Network }

const month_names = [
  "Jan", "Feb", "Mar", "Apr", "May", "Jun", "Jul", "Aug", "Sep", "Oct", "Nov", "Dec",
]

pub fn month_label(network: Network, month: Int) -> Text {
  date = network.date(month)
  "{month_names[date.month - 1]} {date.year}"
}

pub fn signed_mm(millimeters: Int) -> Text { "{sign(millimeters)}{millimeters.abs()} mm" }

fn sign(number: Int) -> Str {
  if number > 0 { "+" } else if number < 0 { "−" } else { "" }
}

expect [signed_mm(5), signed_mm(-5), signed_mm(0)] == ["+5 mm", "−5 mm", "0 mm"]
