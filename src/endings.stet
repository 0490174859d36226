// Gives reports that are on air their endings back, when the interruption that was to cut them is
// called off. It moves no other cue.
import ./interruption { Interruption }
import ./night { Night }
import ./safety { Airing }
import ./shot { Cue }

// A report that could run for longer than its `cut`. `entries` are where its stations' are.
data Ending { cut: Cue, longer: Cue, entries: List<Size> }

// `night` no longer has the interruption. Returns where the entries are whose reports run on.
pub fn give_back(edit night: Night, called_off: Interruption, now: Int) -> List<Size> {
  var endings = find_endings(night, called_off, now)

  // One report's rebooking may be all that's in another's way, so they're tried together. One that
  // stays cut keeps its rebooking, so the rest are then tried again.
  while not endings.is_empty() {
    var draft = copy night
    for Ending { cut, longer, entries } in endings {
      for at in entries { draft.entries[at].shot.run_on(cut, longer) }
    }

    (airings, tried) = (draft.airings(), endings.size)
    endings.retain(ending => has_room(draft, airings, ending))
    if endings.size == tried {
      night = draft
      break
    }
  }

  endings.flat_map(ending => ending.entries)
}

fn find_endings(night: Night, called_off: Interruption, now: Int) -> List<Ending> {
  var on_air = Map<Cue, List<Size>>()
  for at, entry in night.entries {
    if entry.shot.cut_on_air(now) is some(cut) { on_air.get_or_insert(cut, []).push(at) }
  }

  on_air.filter_map((cut, entries) => {
    entry = night.entries[entries[0]]
    whole = entry.shot.as_booked(cut)
    airing = night.airing(entry, whole)
    if not safety.runs_into(airing, called_off) { return none }

    // A request can have changed since it was cut, if the clock has been put back.
    is_still_wanted = entries.all(at => {
      shot = night.entries[at].shot
      shot.would_take(whole) and shot.ask.reporter == airing.reporter
    })

    if not is_still_wanted { return none }

    var end = whole.end
    for other in night.interruptions {
      if safety.runs_into(airing, other) { end = min(end, other.start) }
    }

    Ending { cut, longer: Cue { ..cut, end }, entries }
  })
}

// The endings are all on air at once, so none has another's reporter, line or stations.
fn has_room(draft: Night, airings: [Airing], ending: Ending) -> Bool {
  proved require safety.is_in_order(airings)

  reporter = draft.entries[ending.entries[0]].shot.ask.reporter
  stations = Set.of(ending.entries.map(at => draft.entries[at].station))
  related = airings.filter(other => {
    other.reporter == reporter or other.cue.line == ending.cut.line or stations.has(other.station)
  })

  safety.has_no_clash(related) and safety.gets_rest(airings, reporter, draft.reporter(reporter))
}
