// A slow model of what calling off an interruption does to the reports that are on air. It tries
// every set of them.
import ./interruption { Interruption }
import ./model {
  Appearance, is_interrupted_in_model, is_willing, keeps_the_rules, minimum, shot_with,
}
import ./night { Night }
import ./shot { Cue, Shot }

fn is_taken_by(night: Night, interruption: Interruption, shot: Shot, cue: Cue) -> Bool {
  appearance = Appearance { station: "", reporter: shot.reporter_of(cue), cue }
  is_interrupted_in_model(Night { ..night, interruptions: [interruption] }, appearance)
}

// Returns the shot with its cut report running for as long as it can, or none if it's no longer
// what the station wants.
fn run_on(night: Night, shot: Shot, cut: Cue) -> Shot? {
  if shot.is_canceled or not shot.ask.range.has(cut.start) { return none }
  if shot.reporter_of(cut) != shot.ask.reporter { return none }
  if cut.is_shared and not is_willing(shot) { return none }

  whole = shot.as_booked(cut)
  if not (minimum(shot) <= whole.end - whole.start <= shot.ask.seconds) { return none }

  taking = night.interruptions.filter(each => is_taken_by(night, each, shot, whole))
  match taking.map(each => each.start).min() {
    none => shot_with(shot, whole, shot.cuts.filter(each => each != cut))
    some(end) => {
      cuts = shot.cuts.map(each => if each == cut { Cue { ..cut, end } } else { each })
      shot_with(shot, if end - cut.start >= minimum(shot) { none } else { shot.cue }, cuts)
    }
  }
}

fn with_longer_runs(night: Night, cuts: [Cue]) -> Night? {
  var longer = copy night
  for edit entry in longer.entries {
    cut = copy entry.shot.cuts.first_where(each => cuts.has(each)) else continue
    entry.shot = try run_on(night, entry.shot, cut)
  }

  longer
}

// Returns the night in which the most reports run on, with every other cue where it is. `night` no
// longer has the interruption.
pub fn after_calling_off(night: Night, interruption: Interruption, now: Int) -> Night {
  var on_air = List<Cue>()
  for entry in night.entries {
    for cut in entry.shot.cuts {
      whole = entry.shot.as_booked(cut)
      if cut.start <= now < cut.end and is_taken_by(night, interruption, entry.shot, whole) {
        on_air.push_unique(cut)
      }
    }
  }

  var sets: List<List<Cue>> = [[]]
  for cut in on_air { sets += sets.map(set => set + [cut]) }
  for set in sets.sorted_by(each => -each.size) {
    if with_longer_runs(night, set) is some(longer) and keeps_the_rules(longer) { return longer }
  }

  panic("the night broke a rule already")
}
