// The routes by which a station's producers ask for live shots. A shot's key begins with its
// station, and these only build keys from the caller's.
import error
import json { Json }
import time { Timestamp }
import server/http { Request, Response }
import server/verbs { Verbs }
import ./access { Producer }
import ./names { Name }
import ./resources { Reporter }
import ./shot { Ask, Format, Length, Range, Shot }
import ./state { database, State }
import ./timeline { Span }
import ./times { second_of }
import ./views { ShotView }

pub fn add_routes(edit router: http.Router<Text>) {
  router.write("POST /requests", create)
  router.read("GET /requests/:id", show)
  router.write("DELETE /requests/:id", cancel)
  router.write("PUT /requests/:id/range", set_range)
  router.write("PUT /requests/:id/length", set_length)
  router.write("PUT /requests/:id/reporter", set_reporter)
  router.read("GET /requests/:id/offer", show_offer)
  router.write("PUT /requests/:id/consent", give_consent)
  router.write("DELETE /requests/:id/consent", withdraw_consent)
}

// Rounds inward, so that each second of the result is within what the producer wrote.
fn read_range(earliest_start: Timestamp, latest_start: Timestamp, now: Int) -> Range {
  earliest = error.check_field(
    "earliest_start",
    times.within_reach(times.round_up(earliest_start), now),
    "must be from 1970 until a year from now",
  )
  latest = error.check_field(
    "latest_start",
    times.within_reach(times.round_down(latest_start), now),
    "must be from 1970 until a year from now",
  )

  if latest < earliest {
    fail error.bad_request("The range has no whole second.", code: "empty_range")
  }

  if latest < now + times.notice {
    fail error.conflict("The range ends too soon to give a cue.", code: "too_late")
  }

  Range { earliest, latest }
}

fn read_spare_seconds(seconds: Length, min_seconds: Length?) -> Size {
  spare = Size.of(seconds - (min_seconds else seconds))
  error.check_field("min_seconds", spare, "must be from 1 to seconds")
}

fn check_stretch(seconds: Length, reporter: Reporter) {
  if seconds > reporter.stretch_seconds {
    fail error.conflict("The reporter can't go that long without rest.", code: "too_long")
  }
}

fn find_reporter(state: State, name: Str) -> Reporter {
  error.check_field("reporter", state.reporters.get(name), "isn't a reporter")
}

// `format` has no default, since it says whether the request may be merged.
data NewRequest is Json {
  reporter: Name,
  earliest_start: Timestamp,
  latest_start: Timestamp,
  seconds: Length,
  min_seconds: Length? = none,
  format: Format,
}

fn create(producer: Producer, request: Request, new: NewRequest) -> Response {
  spare_seconds = read_spare_seconds(new.seconds, new.min_seconds)
  database.write(request, producer.caller, (state, tx) => {
    now = second_of(tx.now)
    range = read_range(new.earliest_start, new.latest_start, now)
    check_stretch(new.seconds, find_reporter(state, new.reporter))

    id = tx.new_id()
    shot = Shot(Ask {
      reporter: new.reporter,
      range,
      seconds: new.seconds,
      format: new.format,
      spare_seconds,
    })

    state.shots.insert((producer.station, id), shot)
    state.replan(now, entry => entry.id == id)
    http.json_of(201, view(state, producer, id, now))
  })
}

fn show(producer: Producer, request: Request, id: Str) -> ShotView {
  now = second_of(Clock.now())
  database.read(request, state => view(state, producer, id, now))
}

fn view(state: State, producer: Producer, id: Str, now: Int) -> ShotView {
  views.of_shot(id, error.found(state.shots.get((producer.station, id))), now)
}

fn check_is_open(shot: Shot, now: Int) {
  match shot.status(now) {
    :on_air | :aired =>
      fail error.conflict("The report has already started.", code: "already_started")
    :canceled => fail error.conflict("The request was canceled.", code: "canceled")
    :waiting | :missed | :booked => {}
  }
}

fn is_firm(shot: Shot, now: Int) -> Bool {
  shot.cue is some(cue) and cue.start < now + times.notice
}

// Changes a request that's still open, and rebooks those around it.
fn change(
  edit state: State,
  producer: Producer,
  id: Str,
  now: Int,
  apply: fn(edit Shot) fails error.Error,
) {
  var shot = error.found(state.shots.get((producer.station, id)))
  check_is_open(shot, now)
  freed = Span { start: shot.ask.range.earliest, end: shot.ask.range.latest + shot.ask.seconds }
  apply(edit shot)
  state.shots.put((producer.station, id), shot)
  state.replan(now, entry => entry.id == id, freed)
}

fn save_change(
  producer: Producer,
  request: Request,
  id: Str,
  apply: fn(edit Shot, Int) fails error.Error,
) -> Response {
  database.write(request, producer.caller, (state, tx) => {
    now = second_of(tx.now)
    change(edit state, producer, id, now, shot => apply(edit shot, now))
    http.json_of(200, view(state, producer, id, now))
  })
}

fn cancel(producer: Producer, request: Request, id: Str) -> Response {
  save_change(producer, request, id, (shot, _) => shot.cancel())
}

data NewRange is Json { earliest_start: Timestamp, latest_start: Timestamp }

fn set_range(producer: Producer, request: Request, id: Str, new: NewRange) -> Response {
  save_change(producer, request, id, (shot, now) => {
    shot.set_range(read_range(new.earliest_start, new.latest_start, now))
  })
}

data NewLength is Json { seconds: Length, min_seconds: Length? = none }

fn set_length(producer: Producer, request: Request, id: Str, new: NewLength) -> Response {
  spare_seconds = read_spare_seconds(new.seconds, new.min_seconds)
  database.write(request, producer.caller, (state, tx) => {
    now = second_of(tx.now)
    name = error.found(state.shots.get((producer.station, id))).ask.reporter
    reporter = state.reporters.get(name) else panic("a request names an unknown reporter")
    change(edit state, producer, id, now, shot => {
      if is_firm(shot, now) {
        fail error.conflict("The cue is too close to change its length.", code: "too_late")
      }

      check_stretch(new.seconds, reporter)
      shot.set_length(new.seconds, spare_seconds)
    })

    http.json_of(200, view(state, producer, id, now))
  })
}

data NewReporter is Json { reporter: Name }

fn set_reporter(producer: Producer, request: Request, id: Str, new: NewReporter) -> Response {
  database.write(request, producer.caller, (state, tx) => {
    now = second_of(tx.now)
    asked = error.found(state.shots.get((producer.station, id)))
    reporter = find_reporter(state, new.reporter)
    check_is_open(asked, now)
    if is_firm(asked, now) {
      fail error.conflict("The cue is too close to change its reporter.", code: "too_late")
    }

    check_stretch(asked.ask.seconds, reporter)

    // Even planning again could change its cue.
    if new.reporter != asked.ask.reporter {
      change(edit state, producer, id, now, shot => shot.set_reporter(new.reporter))
    }

    http.json_of(200, view(state, producer, id, now))
  })
}

fn set_consent(edit shot: Shot, has_consented: Bool) {
  if shot.ask.format is :shared {
    fail error.conflict("Only an exclusive request needs consent.", code: "not_exclusive")
  }

  shot.set_consent(has_consented)
}

fn give_consent(producer: Producer, request: Request, id: Str) -> Response {
  save_change(producer, request, id, (shot, _) => set_consent(edit shot, true))
}

fn withdraw_consent(producer: Producer, request: Request, id: Str) -> Response {
  save_change(producer, request, id, (shot, _) => set_consent(edit shot, false))
}

data Offer { cue: views.CueView? }
Offer is Json { writes_null = true }

// The cue that consenting now would give. It's worked out on a copy, and holds nothing.
fn show_offer(producer: Producer, request: Request, id: Str) -> Offer {
  now = second_of(Clock.now())
  database.read(request, state => {
    var draft = copy state

    // allow(lost-edit): this is a dry run.
    change(edit draft, producer, id, now, shot => set_consent(edit shot, true))
    Offer { cue: view(draft, producer, id, now).cue }
  })
}
