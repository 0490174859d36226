// A slow model of the promise among a handful. It tries every second and every line for each
// of its requests.
import ./model { Appearance, appearances, can_add, is_willing, minimum }
import ./night { Entry, Night }
import ./shot { Ask, Cue, Range, Shot }

// A request that the model has to place. It may share only with others of its `circle`.
data Open { station: Text, reporter: Text, range: Range, lengths: List<Int>, circle: Int? }

// `placed` has the appearances that can't move, and then one for each of the first `done` requests.
fn has_layout(
  night: Night,
  open: [Open],
  done: Size,
  edit placed: List<Appearance>,
  is_accepted: fn([Appearance]) -> Bool,
) -> Bool {
  Open { station, reporter, range, lengths, circle } =
    open.get(done) else return is_accepted(placed)
  fixed = placed[..placed.size - done].filter(other => other.reporter == reporter)
  for start in range.earliest..=range.latest {
    if fixed.any(other => other.cue.start == start) or any n in 0..done {
      open[n].reporter == reporter
        and open[n].circle != circle
        and placed.last_items(done)[n].cue.start == start
    } {
      continue
    }

    for line, _ in night.lines {
      for seconds in lengths {
        cue = Cue { line, start, end: start + seconds, is_shared: circle is not none }
        new = Appearance { station, reporter, cue }
        if not can_add(night, placed, new) { continue }

        placed.push(new)
        is_found = has_layout(night, open, done + 1, edit placed, is_accepted)
        _ = placed.pop()
        if is_found { return true }
      }
    }
  }

  false
}

// Whether one of the requests' reports could start sooner, if those after it weren't there.
fn holds_one_back(night: Night, open: [Open], placed: [Appearance]) -> Bool {
  own = placed.last_items(open.size)
  for report in own {
    before = own.filter(other => other.cue.start < report.cue.start)
    others = before + placed[..placed.size - open.size]
    turns = before.map(other => {
      if other.reporter == report.reporter { other.cue.end } else { other.cue.start }
    })

    for start in (turns.max() else 0)..report.cue.start {
      for line, _ in night.lines {
        cue = Cue { line, start, end: start + report.cue.end - report.cue.start, is_shared: false }
        suits_all = every n in 0..open.size {
          (own[n].reporter, own[n].cue.start) != (report.reporter, report.cue.start)
            or (open[n].range.has(start) and can_add(night, others, Appearance { ..own[n], cue }))
        }

        if suits_all { return true }
      }
    }
  }

  false
}

// What a layout has to give one request: at least `least` seconds, shared only within its `circle`.
data Terms { least: Int, circle: Int? }

// Whether the entry at `at` has a place beside all who are booked, if the `movable` ones may move.
fn has_room(
  night: Night,
  at: Size,
  movable: [Size],
  now: Int,
  may_hold_back: Bool,
  terms_of: fn(Size) -> Terms,
) -> Bool {
  placing = movable.filter(n => n == at or night.entries[n].shot.cue is not none)

  // A report has no need to be longer than the most that one of its stations has to have.
  var lengths = placing.map(n => terms_of(n).least).sorted()
  lengths.dedup()

  var open = List<Open>(), fixed = copy night
  for n in placing {
    Entry { station, shot, .. } = night.entries[n]
    Ask { reporter, range, seconds, .. } = shot.ask
    terms = terms_of(n)
    circle = if is_willing(shot) { terms.circle } else { none }
    fixed.entries[n].shot.cancel()
    open.push(Open {
      station,
      reporter,
      range: Range { ..range, earliest: max(range.earliest, now + 30) },
      lengths: if circle is none {
        [terms.least]
      } else {
        lengths.filter(length => terms.least <= length <= seconds)
      },
      circle,
    })
  }

  open.sort_by(request => request.range.latest - request.range.earliest)
  var placed = appearances(fixed)
  has_layout(
    night,
    open,
    0,
    edit placed,
    layout => may_hold_back or not holds_one_back(night, open, layout),
  )
}

fn length_of(night: Night, at: Size) -> Int? { night.entries[at].shot.cue?.seconds() }

// Whether the entry at `at` waits, shares or is short although there's room for better. One that
// waits may have anyone shortened or merged. One that shares has to be alone there, and one that's
// short has to be whole, with no new company and no fewer seconds for anyone.
fn is_denied_room(night: Night, at: Size, movable: [Size], now: Int, may_hold_back: Bool) -> Bool {
  if not movable.has(at) { return false }

  own = night.entries[at].shot
  cue = own.cue else return has_room(night, at, movable, now, may_hold_back, n => {
    Terms { least: minimum(night.entries[n].shot), circle: 0 }
  })

  each_goal: List<Terms> = (if cue.is_shared {
    [Terms { least: cue.seconds(), circle: none }]
  } else {
    []
  })
    + (if cue.seconds() < own.ask.seconds {
      [Terms { least: own.ask.seconds, circle: cue.start }]
    } else {
      []
    })

  each_goal.any(goal => has_room(night, at, movable, now, may_hold_back, n => {
    if n == at { goal } else { terms_as_booked(night, n) }
  }))
}

fn terms_as_booked(night: Night, at: Size) -> Terms {
  cue = night.entries[at].shot.cue else panic("it has no cue")
  Terms { least: cue.seconds(), circle: cue.start }
}

// For a night of at most six requests, on which nobody needs rest. `before` has the new request, at
// `at`, with no cue yet.
pub fn check_gets_first_step_that_works(before: Night, night: Night, at: Size, now: Int) {
  (open, own) = (open_requests(before, now), before.entries[at].shot)
  if not open.has(at) { return }

  for least in [own.ask.seconds, minimum(own)] {
    if has_room(before, at, open, now, true, n => Terms {
      least: length_of(before, n) else least,
      circle: 0,
    }) {
      expect length_of(night, at) is some(seconds) and seconds >= least
      expect open.all(n => (length_of(night, n) else 0) >= (length_of(before, n) else 0))
    }
  }
}

// For the same nights. If nobody who waits can use the time that `before` has free, it makes all
// whole if it can, before any of it goes to a split.
pub fn check_all_are_whole_if_they_can_be(before: Night, night: Night, now: Int) {
  booked = open_requests(night, now).filter(n => length_of(night, n) is not none)
  if booked.any(n => length_of(before, n) is none) { return }

  short =
    booked.first_where(n => length_of(night, n) != night.entries[n].shot.ask.seconds) else return
  expect not has_room(before, short, booked, now, true, n => {
    Terms { ..terms_as_booked(before, n), least: before.entries[n].shot.ask.seconds }
  })
}

// For the same nights. Nobody who was shortened could have had one second more, in any layout with
// the rest at their new lengths. If just one request was booked, it needs only its minimum there.
pub fn check_nobody_gave_up_too_much(before: Night, night: Night, now: Int) {
  booked = open_requests(night, now).filter(n => length_of(night, n) is not none)
  newly_booked = booked.filter(n => length_of(before, n) is none)
  for at in booked {
    seconds = terms_as_booked(night, at).least
    if seconds >= (length_of(before, at) else 0) { continue }

    expect not has_room(night, at, booked, now, true, n => {
      least = if n == at {
        seconds + 1
      } else if newly_booked == [n] {
        minimum(night.entries[n].shot)
      } else {
        terms_as_booked(night, n).least
      }

      Terms { least, circle: 0 }
    })
  }
}

// Returns those who are waiting, or whose cues aren't firm.
fn open_requests(night: Night, now: Int) -> List<Size> {
  List.filled_by(night.entries.size, n => Size(n)).filter(n => {
    shot = night.entries[n].shot
    not shot.is_canceled and (shot.cue?.start else shot.ask.range.latest) >= now + 30
  })
}

fn open_for_maya(night: Night, now: Int) -> List<Size> {
  open_requests(night, now).filter(n => night.entries[n].shot.ask.reporter == "maya")
}

// For a night on which at most six requests want Maya.
pub fn check_is_served(night: Night, at: Size, now: Int, may_hold_back: Bool = true) {
  expect not is_denied_room(night, at, open_for_maya(night, now), now, may_hold_back)
}

// Returns the request and those that README.md counts as competing with it, or none in a crowd.
fn handful_of(night: Night, at: Size, now: Int) -> List<Size>? {
  var gap = night.reporter("maya").switch_seconds
  for _, line in night.lines { gap = max(gap, line.switch_seconds) }

  own = (try night.entries.get(at)).shot.ask
  open = open_for_maya(night, now)
  competing = open.filter(n => {
    other = night.entries[n].shot.ask
    own.range.earliest < other.range.latest + other.seconds + gap
      and other.range.earliest < own.range.latest + own.seconds + gap
  })

  cues = competing.filter_map(n => night.entries[n].shot.cue)
  handful =
    open.filter(n => competing.has(n) or (night.entries[n].shot.cue is some(cue) and cues.has(cue)))
  if handful.size <= 6 { handful } else { none }
}

fn is_denied_among_handful(night: Night, at: Size, now: Int, may_hold_back: Bool) -> Bool {
  handful_of(night, at, now) is some(handful)
    and is_denied_room(night, at, handful, now, may_hold_back)
}

// For a night of any size: whoever a change has made room for among a handful is served. It didn't
// make the room if a layout was already there, and was passed over for holding a report back.
pub fn check_handfuls_are_served(before: Night, night: Night, now: Int) {
  for at in 0..night.entries.size {
    expect not is_denied_among_handful(night, at, now, may_hold_back: false)
      or is_denied_among_handful(before, at, now, may_hold_back: true)
  }
}

// For a night of at most six requests, whichever reporters they want.
pub fn check_is_served_among_all(night: Night, at: Size, now: Int, may_hold_back: Bool = true) {
  expect not is_denied_room(night, at, open_requests(night, now), now, may_hold_back)
}

// Any two could be on one line, and a station needs no time to switch.
fn could_clash(night: Night, a: Ask, b: Ask) -> Bool {
  var gap = if a.reporter == b.reporter { night.reporter(a.reporter).switch_seconds } else { 0 }
  for _, line in night.lines { gap = max(gap, line.switch_seconds) }
  a.range.earliest < b.range.latest + b.seconds + gap
    and b.range.earliest < a.range.latest + a.seconds + gap
}

// For a night of any size on which nobody needs rest: wherever at most six could be in each other's
// way, directly or through one another, each is served.
pub fn check_clusters_are_served(night: Night, now: Int) {
  open = open_requests(night, now)
  for at in open {
    var cluster: List<Size> = [at]
    while open.first_where(n => {
      not cluster.has(n)
        and cluster.any(
          m => could_clash(night, night.entries[m].shot.ask, night.entries[n].shot.ask)
        )
    }) is some(next) {
      cluster.push(next)
    }

    expect cluster.size > 6 or not is_denied_room(night, at, cluster, now, may_hold_back: true)
  }
}
