// The form that the analyst has open, if any.
import ../rules/corrections { Correction }
import ../rules/findings { Finding }
import ../rules/network { Station }
import ../rules/steps { Step }
import ./study

// A correction by hand may start from a step to take out.
pub type Form =
  | correct(station: Size, step: Step?)
  | revise(Correction)
  | set_aside(station: Size)
  | dismiss(Finding)

data Opened { form: Form, stations: List<Station> }

var opened: Opened? = none

// A form goes if another tab loads other stations, since it knows them by their places.
pub live form: Form? = match @opened {
  some(it) if it.stations == study.network.stations => it.form
  else => none
}

pub fn open(form: Form) { @opened = Opened { form, stations: study.network.stations } }

pub fn close() { @opened = none }
