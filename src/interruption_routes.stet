// The routes by which the desk interrupts for a result or a speech.
import error
import json { Json }
import time { Timestamp }
import server/http { Request, Response }
import server/verbs { Verbs }
import ./access { Desk }
import ./interruption { Interruption, Scope }
import ./names { Name }
import ./state { database, State }
import ./times { Second, second_of, timestamp }
import ./views { StationShotView }

pub fn add_routes(edit router: http.Router<Text>) {
  router.read("GET /interruptions", list)

  // On a heavy night, the changes that are ahead of the desk's can take all of the usual 30
  // seconds.
  router.with(http.Options { time_limit: 10m }, group => {
    group.write("POST /interruptions", create)
    group.write("PATCH /interruptions/:id", resize)
    group.write("DELETE /interruptions/:id", end_now)
  })
}

// `reporters` and `lines` are left out if it takes everyone. `displaced` is in the reply to a
// write.
data InterruptionView is Json {
  id: Text,
  reason: Text,
  start: Timestamp,
  end: Timestamp,
  reporters: List<Text>?,
  lines: List<Text>?,
  displaced: List<StationShotView>? = none,
}

fn view(id: Str, interruption: Interruption) -> InterruptionView {
  Interruption { reason, start, end, scope } = interruption
  InterruptionView {
    id,
    reason,
    start: timestamp(start),
    end: timestamp(end),
    reporters: if scope is :only(reporters, _) { reporters } else { none },
    lines: if scope is :only(_, lines) { lines } else { none },
  }
}

fn save(edit state: State, id: Str, interruption: Interruption, now: Int) -> InterruptionView {
  displaced = state.interrupt(id, interruption, now).map(key => {
    views.of_station_shot(key, state.shots.get(key) else panic("a displaced shot is gone"), now)
  })

  InterruptionView { ..view(id, interruption), displaced }
}

type Reason = Text where 1 <= it.size <= 200
type Seconds = Int where 1 <= it <= 366 * times.day

data NewInterruption is Json {
  reason: Reason,
  start: Timestamp? = none,
  seconds: Seconds,
  reporters: List<Name>? = none,
  lines: List<Name>? = none,
}

fn read_scope(state: State, new: NewInterruption) -> Scope {
  if new.reporters is none and new.lines is none { return :everyone }

  var reporters = Set<Text>(), lines = Set<Text>()
  for name in new.reporters else [] {
    _ = error.check_field("reporters", state.reporters.get(name), "has an unknown name")
    reporters.add(name)
  }

  for name in new.lines else [] {
    _ = error.check_field("lines", state.lines.get(name), "has an unknown name")
    lines.add(name)
  }

  // An empty list is more likely a slip than a wish to take everyone off the air.
  if reporters.is_empty() and lines.is_empty() {
    fail error.bad_request(
      "Name a reporter or a line, or leave both lists out.",
      code: "empty_scope",
    )
  }

  :only(reporters.keys(), lines.keys())
}

fn read_end(start: Second, seconds: Seconds, now: Int) -> Second {
  if start + seconds <= now {
    fail error.conflict("That would already be over.", code: "too_late")
  }

  start + seconds
}

fn create(desk: Desk, request: Request, new: NewInterruption) -> Response {
  database.write(request, desk, (state, tx) => {
    now = second_of(tx.now)
    start = error.check_field(
      "start",
      times.within_reach(new.start.map(at => times.round_down(at)) else now, now),
      "must be from 1970 until a year from now",
    )

    // What has aired can't be interrupted, but a desk whose clock is behind mustn't be refused.
    interruption = Interruption {
      reason: new.reason,
      start: max(start, now),
      end: read_end(start, new.seconds, now),
      scope: read_scope(state, new),
    }

    http.json_of(201, save(edit state, tx.new_id(), interruption, now))
  })
}

fn list(_: Desk, request: Request) -> List<InterruptionView> {
  now = second_of(Clock.now())
  database.read(request, state => {
    state.interruptions
      .all_by(it => it.end)
      .from(now - times.day)
      .map(row => view(row.key(), row.value()))
  })
}

fn find_unfinished(state: State, id: Str, now: Int) -> Interruption {
  interruption = error.found(state.interruptions.get(id))
  if interruption.end <= now {
    fail error.conflict("The interruption is over.", code: "already_over")
  }

  interruption
}

// `seconds` is the whole length, so that sending it twice does no harm.
data NewLength is Json { seconds: Seconds }

fn resize(desk: Desk, request: Request, id: Str, new: NewLength) -> Response {
  database.write(request, desk, (state, tx) => {
    now = second_of(tx.now)
    before = find_unfinished(state, id, now)
    interruption = Interruption { ..before, end: read_end(before.start, new.seconds, now) }
    http.json_of(200, save(edit state, id, interruption, now))
  })
}

// One that has begun stays on record, since what it took still has to switch back.
fn end_now(desk: Desk, request: Request, id: Str) -> Response {
  database.write(request, desk, (state, tx) => {
    now = second_of(tx.now)
    before = find_unfinished(state, id, now)
    if before.start < now {
      _ = state.interrupt(id, Interruption { ..before, end: now }, now)
    } else {
      state.call_off(id, before, now)
    }

    http.empty(204)
  })
}
