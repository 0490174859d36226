// What one change may do to one request. `State.rules` asks these of every request that it saves.
// They share no code with the planner, so that one slip can't be in both.
import ./shot { Cue, Shot }
import ./times

// A report stops being shared when the other stations drop out.
spec fn is_unchanged(told: Cue, cue: Cue) -> Bool {
  cue == told or cue == Cue { ..told, is_shared: false }
}

// Whether a station that was told `promised` has nothing new to prepare for.
fn is_as_promised(promised: Cue, cue: Cue) -> Bool {
  cue.start == promised.start
    and cue.end == promised.end
    and cue.line == promised.line
    and (promised.is_shared or not cue.is_shared)
}

// Joining a report gives a station a new cue, so this also keeps everyone out of one that's firm.
pub fn has_notice(promised: Cue?, given: Cue?, now: Int) -> Bool {
  // With under 30 seconds to go, nobody is told of a new time, a new line or new company.
  claim result
    == if given is some(cue) and cue.start < now + 30 {
      promised is some(told) and is_unchanged(told, cue)
    } else {
      true
    }

  cue = given else return true
  cue.start >= now + times.notice or (promised is some(before) and is_as_promised(before, cue))
}

// Returns the part of a firm cue that its station is still owed, when an interruption takes the
// rest from `start`. It's none if the whole cue may go.
pub fn part_that_stays(was: Shot, start: Int, now: Int) -> Cue? {
  // A firm cue that has its start and its minimum before the interruption keeps all of that time.
  claim if was.cue is some(told)
      and now < told.start < now + 30
      and told.start + was.ask.seconds - was.ask.spare_seconds <= start < told.end {
    result is some(part) and (part.start, part.end, part.line) == (told.start, start, told.line)
  }

  cue = try was.cue
  is_enough = was.ask.seconds - was.ask.spare_seconds <= start - cue.start
  if now < cue.start < now + times.notice and is_enough and start < cue.end {
    Cue { ..cue, end: start }
  } else {
    none
  }
}

pub fn has_cue(new: Shot?, promised: Cue) -> Bool {
  new?.cue is some(cue) and is_as_promised(promised, cue)
}

// Whether the station is on air already with this cue's reporter, start, line and company, and was
// booked for at least as long. Then the cue needs no notice, and may take the place of a firm one.
fn is_report_on_air(was: Shot, given: Cue, now: Int) -> Bool {
  was.cuts.any(
    cut => cut.start <= now < cut.end
      and was.reporter_of(cut) == was.ask.reporter
      and given.start == cut.start
      and given == Cue { ..cut, end: given.end }
      and given.end <= was.as_booked(cut).end
  )
}

// Returns the report on air, if it now runs for long enough to take the place of a rebooking.
pub fn report_that_serves(was: Shot, new: Shot, now: Int) -> Cue? {
  cue = try (new.cue else new.cut_on_air(now))
  is_enough = cue.end - cue.start >= new.ask.seconds - new.ask.spare_seconds
  if is_enough and is_report_on_air(was, cue, now) { cue } else { none }
}

pub fn has_same_wishes(was: Shot?, new: Shot?) -> Bool {
  was is some(a)
    and new is some(b)
    and a.ask == b.ask
    and a.has_consented == b.has_consented
    and a.is_canceled == b.is_canceled
}

// A station can cancel a request, give it a new range, length or reporter, or consent. It can't
// make it another one.
pub fn is_same_request(was: Shot?, new: Shot?) -> Bool {
  before = was else return true
  new is some(after)
    and after.ask.format == before.ask.format
    and (after.is_canceled or not before.is_canceled)
}

// Whoever the request is for now, each cut report is with the reporter that it had.
pub fn keeps_cut_reporters(was: Shot?, new: Shot?) -> Bool {
  before = was else return true
  after = new else return true
  after.cuts.all(
    cut => before.times_on_air()
      .all(had => had.start != cut.start or before.reporter_of(had) == after.reporter_of(cut))
  )
}

// A report that's going to be cut short holds its request as any other on air does.
pub fn is_left_alone_on_air(was: Shot?, new: Shot?, now: Int) -> Bool {
  shot = was else return true
  has_same_wishes(was, new) or not shot.times_on_air().any(cue => cue.start <= now < cue.end)
}

// Whether what the station now asks for rules out the cue that it had, and it's in time to say so.
fn gives_up(promised: Cue, new: Shot, now: Int) -> Bool {
  seconds = promised.end - promised.start
  is_wrong_length = seconds < new.ask.seconds - new.ask.spare_seconds
    or (promised.is_shared and seconds > new.ask.seconds)
  now < promised.start
    and (new.is_canceled
      or (is_wrong_length and promised.start >= now + times.notice)
      or not (new.ask.range.earliest <= promised.start <= new.ask.range.latest)
      or (promised.is_shared and new.ask.format is :exclusive and not new.has_consented))
}

// If this is false, it takes an interruption to allow the change.
pub fn keeps_booking(was: Shot, new: Shot?, now: Int) -> Bool {
  // A request that's left as it was, or whose report has begun, still has a cue. If that was firm,
  // it's the same one.
  claim if result and was.cue is some(told) and (has_same_wishes(was, new) or told.start <= now) {
    new?.cue is some(cue) and (told.start >= now + 30 or is_unchanged(told, cue))
  }

  // Whatever length or reporter its station asks for now, a firm cue that it still wants stays as
  // it is, with the reporter that it had.
  claim if result
      and was.cue is some(told)
      and told.start < now + 30
      and new is some(shot)
      and not shot.is_canceled
      and shot.ask.range.earliest <= told.start <= shot.ask.range.latest
      and (shot.ask.format is :shared or shot.has_consented or not told.is_shared) {
    shot.cue is some(cue) and is_unchanged(told, cue) and shot.ask.reporter == was.ask.reporter
  }

  // Until its report starts, a station can always cancel.
  claim if was.cue is some(told) and now < told.start and new?.is_canceled == true { result }

  promised = was.cue else return true
  shot = new else return false
  if gives_up(promised, shot, now) { return true }

  is_firm = promised.start < now + times.notice
  if shot.ask.reporter != was.ask.reporter { return not is_firm }
  shot.cue is some(cue) and (is_as_promised(promised, cue) or not is_firm)
}
