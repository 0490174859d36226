// A slow model of the promise among a handful. It tries every second and every line for each
// request that wants Maya.
import ./model { Appearance, appearances, can_add, is_willing }
import ./night { Entry, Night }
import ./shot { Ask, Cue, Range }

// A request that the model has to place. It may share only with others of its `circle`.
data Open { station: Text, range: Range, seconds: Int, circle: Int? }

// `placed` has the appearances that can't move, and then one for each of the first `done` requests.
fn has_layout(
  night: Night,
  open: [Open],
  done: Size,
  edit placed: List<Appearance>,
  is_accepted: fn([Appearance]) -> Bool,
) -> Bool {
  Open { station, range, seconds, circle } = open.get(done) else return is_accepted(placed)
  for start in range.earliest..=range.latest {
    if any n in 0..done {
      open[n].circle != circle and placed.last_items(done)[n].cue.start == start
    } {
      continue
    }

    for line, _ in night.lines {
      cue = Cue { line, start, end: start + seconds, is_shared: circle is not none }
      new = Appearance { station, reporter: "maya", cue }
      if not can_add(night, placed, new) { continue }

      placed.push(new)
      is_found = has_layout(night, open, done + 1, edit placed, is_accepted)
      _ = placed.pop()
      if is_found { return true }
    }
  }

  false
}

// Whether one of the requests' reports could start sooner, if those after it weren't there.
fn holds_one_back(night: Night, open: [Open], placed: [Appearance]) -> Bool {
  own = placed.last_items(open.size)
  for report in own {
    before = own.filter(other => other.cue.start < report.cue.start)
    others = before + placed[..placed.size - open.size]
    for start in (before.map(other => other.cue.end).max() else 0)..report.cue.start {
      for line, _ in night.lines {
        cue = Cue { line, start, end: start + report.cue.end - report.cue.start, is_shared: false }
        suits_all = every n in 0..open.size {
          own[n].cue.start != report.cue.start
            or (open[n].range.has(start) and can_add(night, others, Appearance { ..own[n], cue }))
        }

        if suits_all { return true }
      }
    }
  }

  false
}

// Whether the entry at `at` has a place beside all who are booked, if Maya's cues that aren't firm
// may move. Unless it `may_merge`, the entry is alone and nobody gets new company.
fn has_room(night: Night, at: Size, now: Int, may_merge: Bool, may_hold_back: Bool) -> Bool {
  var open = List<Open>(), fixed = copy night
  for n, Entry { station, shot, .. } in night.entries {
    Ask { reporter, range, seconds, .. } = shot.ask
    start = shot.cue?.start else 0
    if n != at and (reporter != "maya" or start < now + 30) { continue }

    fixed.entries[n].shot.cancel()
    open.push(Open {
      station,
      range: Range { ..range, earliest: max(range.earliest, now + 30) },
      seconds,
      circle: if not is_willing(shot) {
        none
      } else if may_merge {
        0
      } else if n == at {
        none
      } else {
        start
      },
    })
  }

  open.sort_by(request => request.range.latest - request.range.earliest)
  var placed = appearances(fixed)
  has_layout(
    night,
    open,
    0,
    edit placed,
    layout => may_hold_back or not holds_one_back(night, open, layout),
  )
}

pub fn check_is_served(night: Night, at: Size, now: Int, may_hold_back: Bool = true) {
  shot = night.entries[at].shot
  if shot.status(now) is :waiting {
    expect not has_room(night, at, now, may_merge: true, may_hold_back: may_hold_back)
  } else if shot.cue is some(cue) and cue.is_shared and cue.start >= now + 30 {
    expect not has_room(night, at, now, may_merge: false, may_hold_back: may_hold_back)
  }
}
