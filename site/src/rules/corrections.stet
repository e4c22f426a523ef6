// Corrections are kept beside a record and never written into it, so that removing them always
// gives the original back.
import json { Json }

// Ten kilometers is beyond any real gauge, and keeps every sum far from overflowing.
pub const most_millimeters = 10_000_000

pub type Amount = Int
  where it != 0 and -most_millimeters <= it <= most_millimeters,
    "Enter a whole number of millimeters, other than 0."

// Whether neighbors agreed on a correction's station and month, or the analyst chose them.
pub type Basis = blame | hand

// Adds `millimeters` to each of a station's readings, from `month` on.
pub data Correction {
  key id: Int,
  station: Size,
  month: Size,
  millimeters: Amount,
  basis: Basis = :blame,
  reason: Text = "",
} where basis == :blame or not reason.is_blank()

pub type Ledger { pub readonly entries: List<Correction>, next_id: Int }
  claim every entry in @entries { entry.id < @next_id }
  // allow(slow-guard): each correction is accepted by hand, so there are few.
  claim every later in 0..@entries.size {
    every earlier in 0..later { @entries[earlier].id != @entries[later].id }
  }

pub Ledger is Json

pub fn Ledger.new() -> Ledger { Ledger { entries: [], next_id: 1 } }

// Returns the new correction's id.
pub fn Ledger.accept(
  edit self,
  station: Size,
  month: Size,
  millimeters: Amount,
  basis: Basis = :blame,
  reason: Str = "",
) -> Int {
  require basis == :blame or not reason.is_blank()
  claim @entries
    == old @entries + [Correction { id: result, station, month, millimeters, basis, reason }]

  id = @next_id
  @next_id += 1
  @entries.push(Correction { id, station, month, millimeters, basis, reason })
  id
}

// Puts a correction in the place of the one that has its id.
pub fn Ledger.revise(edit self, revised: Correction) {
  claim @entries
    == (old @entries).map(entry => if entry.id == revised.id { revised } else { entry })

  @entries = @entries.map(entry => if entry.id == revised.id { revised } else { entry })
}

pub fn Ledger.remove(edit self, id: Int) {
  claim @entries == (old @entries).filter(entry => entry.id != id)

  @entries = @entries.filter(entry => entry.id != id)
}

fn Ledger.offset(self, station: Int, month: Int) -> Int {
  @entries.sum(entry => if entry.station == station and entry.month <= month {
    Int(entry.millimeters)
  } else {
    0
  })
}

// The rule: each reading moves by the total of its own station's corrections that start in or
// before its month, and a missing month stays missing.
pub spec fn is_corrected(
  corrected: [Int?],
  levels: [Int?],
  entries: [Correction],
  station: Int,
) -> Bool {
  corrected.size == levels.size and every month in 0..levels.size {
    if levels[month] is some(level) {
      corrected[month] is some(moved)
        and moved == level + entries.sum(it => effect(it, station, month))
    } else {
      corrected[month] is none
    }
  }
}

spec fn effect(correction: Correction, station: Int, month: Int) -> Int {
  if station != correction.station or month < correction.month { 0 } else { correction.millimeters }
}

// A station's levels, with its corrections added.
pub fn Ledger.apply(self, station: Int, levels: [Int?]) -> List<Int?> {
  claim is_corrected(result, levels, @entries, station)

  List.filled_by(levels.size, month => levels[month].map(level => level + @offset(station, month)))
}

// Two versions of a station's record differ by one correction, and by nothing else.
spec fn differ_by(with_it: [Int?], without: [Int?], station: Int, correction: Correction) -> Bool {
  is_corrected(with_it, without, [correction], station)
}

// Whatever has been accepted already, one more correction moves just its own months, by its amount.
pub fn accepting_moves_only_its_own(
  take ledger: Ledger,
  correction: Correction,
  station: Int,
  levels: [Int?],
) -> ProofOnly<Bool> {
  claim result

  before = ledger.apply(station, levels)
  _ = ledger.accept(
    correction.station,
    correction.month,
    correction.millimeters,
    basis: correction.basis,
    reason: correction.reason,
  )
  after = ledger.apply(station, levels)
  proof_only(differ_by(after, before, station, correction))
}

// Removing any correction, and not only the latest, takes back just what it added.
pub fn removing_moves_only_its_own(
  take ledger: Ledger,
  at: Int,
  station: Int,
  levels: [Int?],
) -> ProofOnly<Bool> {
  claim result

  correction = copy ledger.entries[at]
  before = ledger.apply(station, levels)
  ledger.remove(correction.id)
  after = ledger.apply(station, levels)
  proof_only(differ_by(before, after, station, correction))
}
