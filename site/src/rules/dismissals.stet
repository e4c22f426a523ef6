// Steps that the analyst has dismissed. Other decisions can move a step's date and size a little,
// so a dismissal keeps the step as it was, and covers whatever is like it.
import ./steps { Step, agree }

pub type Kind = blame | warning | unresolved(other_station: Size)

// What an entry in the list says. An unresolved step's `station` is the earlier of the two.
pub data Subject { kind: Kind, station: Size, step: Step }

pub fn Subject.other_station(self) -> Size? {
  if @kind is :unresolved(other) { other } else { none }
}

pub data Dismissal { key id: Int, subject: Subject, reason: Text } where not reason.is_blank()

pub fn Dismissal.covers(self, entry: Subject) -> Bool {
  spec ours = @subject.step
  spec theirs = entry.step
  claim result
    == (entry.kind == @subject.kind
      and entry.station == @subject.station
      and theirs.earliest - ours.month <= 6
      and ours.earliest - theirs.month <= 6
      and if ours.millimeters > 0 {
        ours.millimeters <= 2 * theirs.millimeters <= 4 * ours.millimeters
      } else {
        4 * ours.millimeters <= 2 * theirs.millimeters <= ours.millimeters
      })

  entry.kind == @subject.kind
    and entry.station == @subject.station
    and agree(entry.step, @subject.step)
}

test "a dismissal covers a like step of the same kind and stations, and no other" {
  step = Step { earliest: 100, month: 100, millimeters: 40 }
  subject = Subject { kind: :unresolved(2), station: 1, step }
  dismissal = Dismissal { id: 1, subject, reason: "Noise" }
  for (month, millimeters, is_covered) in [
    (94, 20, true), (106, 80, true), (93, 40, false), (107, 40, false),
    (100, 19, false), (100, 81, false), (100, -40, false),
  ] {
    moved = Subject { ..subject, step: Step { earliest: month, month, millimeters } }
    expect dismissal.covers(moved) == is_covered
  }

  expect not dismissal.covers(Subject { ..subject, kind: each(Kind.blame, Kind.unresolved(3)) })
  expect not dismissal.covers(Subject { ..subject, station: 0 })
}
