// Plays a night through the routes, and keeps it as a Night for the slow models to judge. Its cues
// are only those that each station's feed has announced, so a change that one misses shows too.
import json { Json }
import time { Timestamp }
import server/scenarios { Reply, TestClient }
import ./call_offs { after_calling_off }
import ./interruption { Interruption }
import ./model { Appearance, is_interrupted_in_model, is_on_air, keeps_the_rules, shot_with }
import ./night { Entry, Night }
import ./resources { Line, Reporter }
import ./scenes { desk, new_station }
import ./shot { Ask, Cue, Range, Shot }
import ./views { CueView, ShotView }

data Follower { client: TestClient, revision: Int = 0 }
data Feed is Json { revision: Int, requests: List<ShotView> }
data Listed { start: Timestamp, end: Timestamp, reporter: Text, line: Text, cut_short: Bool }
data Rundown is Json { reports: List<Listed> }
data Times is Json { earliest_start: Timestamp, latest_start: Timestamp }

// The Night's times count from `origin`, in units of `unit` seconds. After a call, it has what was
// asked for, and `catch_up` adds what the planner made of that.
pub type LiveNight {
  pub readonly night: Night = Night { reporters: Map(), lines: Map() },
  origin: Int,
  unit: Int,
  stations: Map<Text, Follower> = Map(),
  interruption_ids: List<Text> = [],
}

pub fn LiveNight.new(unit: Int) -> LiveNight { LiveNight { origin: clock_second(), unit } }

fn clock_second() -> Int { Clock.now().round_down(1s).seconds() }

pub fn LiveNight.now(self) -> Int { (clock_second() - @origin) / @unit }

// It stops early in a second, so that the next call is made within that second.
pub fn LiveNight.wait(self, seconds: Int) {
  scenarios.wait(Duration.from_seconds(seconds))
  if Clock.now().ms() % 1_000 > 300 {
    scenarios.wait(Duration.from_ms(1_000 - Clock.now().ms() % 1_000))
  }
}

fn LiveNight.stamp(self, at: Int) -> Timestamp {
  Timestamp.of(Moment.from_seconds(@origin + at * @unit))
}

fn LiveNight.time_of(self, stamp: Timestamp) -> Int {
  seconds = stamp.to_parts().0 - @origin
  expect seconds % @unit == 0
  seconds / @unit
}

fn LiveNight.client(edit self, station: Str) -> TestClient {
  @stations.get_or_insert_by(station, () => Follower { client: new_station(station) }).client
}

pub fn LiveNight.ask(edit self, station: Str, ask: Ask) {
  body = json.object()
    .put("reporter", ask.reporter)
    .put("earliest_start", @stamp(ask.range.earliest))
    .put("latest_start", @stamp(ask.range.latest))
    .put("seconds", ask.seconds * @unit)
    .put("min_seconds", ask.min_seconds() * @unit)
    .put("format", ask.format.name)
  reply = @client(station).post("/requests", body.finish())
  if ask.seconds > @night.reporter(ask.reporter).stretch_seconds {
    expect reply.text_at("error") == "too_long"
  } else {
    expect reply.status() == 201
    @night.entries.push(Entry { station, id: reply.text_at("id"), shot: Shot(ask) })
  }
}

fn LiveNight.call_about(edit self, at: Size, method: Str, rest: Str, body: Str = "") -> Reply {
  Entry { station, id, .. } = copy @night.entries[at]
  @client(station).call(method, "/requests/{id}{rest}", body)
}

// Checks that a change to the request is accepted just if it's open, and returns whether it was.
fn LiveNight.is_accepted(self, at: Size, reply: Reply, refusal: Str? = none) -> Bool {
  shot = @night.entries[at].shot
  error: Str? = if shot.is_canceled {
    "canceled"
  } else if is_on_air(shot, @now())
      or shot.is_served
      or (shot.cue is some(cue) and cue.start <= @now()) {
    "already_started"
  } else {
    refusal
  }

  expect if error is some(code) { reply.text_at("error") == code } else { reply.status() == 200 }
  error is none
}

pub fn LiveNight.cancel(edit self, at: Size) {
  reply = @call_about(at, "DELETE", "")
  if @is_accepted(at, reply) { @night.entries[at].shot.cancel() }
}

pub fn LiveNight.set_range(edit self, at: Size, range: Range) {
  body = json.encode(Times {
    earliest_start: @stamp(range.earliest),
    latest_start: @stamp(range.latest),
  })

  reply = @call_about(at, "PUT", "/range", body)
  if @is_accepted(at, reply) { @night.entries[at].shot.set_range(range) }
}

pub fn LiveNight.set_length(edit self, at: Size, seconds: Int, spare: Size) {
  body = json.object().put("seconds", seconds * @unit).put("min_seconds", (seconds - spare) * @unit)
  reply = @call_about(at, "PUT", "/length", body.finish())
  if @is_accepted(at, reply, @refusal(at, @night.entries[at].shot.ask.reporter, seconds)) {
    @night.entries[at].shot.set_length(seconds, spare)
  }
}

// Why an open request can't have a new length or reporter.
fn LiveNight.refusal(self, at: Size, reporter: Str, seconds: Int) -> Text? {
  if @night.entries[at].shot.cue is some(cue) and (cue.start - @now()) * @unit < 30 {
    "too_late"
  } else if seconds > @night.reporter(reporter).stretch_seconds {
    "too_long"
  } else {
    none
  }
}

// The desk's record of what was cut stays as it was, and so does the rest unless there's a switch.
pub fn LiveNight.set_reporter(edit self, at: Size, reporter: Str) {
  (ask, before) = (copy @night.entries[at].shot.ask, rundown())
  body = json.object().put("reporter", reporter).finish()
  reply = @call_about(at, "PUT", "/reporter", body)
  if @is_accepted(at, reply, @refusal(at, reporter, ask.seconds)) and reporter != ask.reporter {
    @night.entries[at].shot.set_reporter(reporter)
    expect rundown().filter(each => each.cut_short) == before.filter(each => each.cut_short)
  } else {
    expect rundown() == before
  }
}

fn rundown() -> List<Listed> {
  json.decode<Rundown>(desk().get("/rundown?from=2027-01-01T00:00:00Z").body).reports
}

// Consenting gives the cue that was just offered.
pub fn LiveNight.turn_consent(edit self, at: Size) {
  consents = not @night.entries[at].shot.has_consented
  offer = @call_about(at, "GET", "/offer")
  reply = @call_about(at, if consents { "PUT" } else { "DELETE" }, "/consent")
  is_shared = @night.entries[at].shot.ask.format is :shared
  if not @is_accepted(at, reply, if is_shared { "not_exclusive" } else { none }) { return }

  expect not consents or offer.json_at("cue") == reply.json_at("cue")
  @night.entries[at].shot.set_consent(consents)
}

pub fn LiveNight.interrupt(edit self, interruption: Interruption) {
  Interruption { reason, start, end, scope } = interruption
  var body = json.object()
    .put("reason", reason)
    .put("start", @stamp(start))
    .put("seconds", (end - start) * @unit)
  if scope is :only(reporters, lines) {
    body = body.put("reporters", reporters).put("lines", lines)
  }

  reply = desk().post("/interruptions", body.finish())
  expect reply.status() == 201
  @interruption_ids.push(reply.text_at("id"))
  @night.interruptions.push(interruption)
  @check_displaced(reply)
}

pub fn LiveNight.resize(edit self, at: Size, length: Int) {
  Interruption { start, end, .. } = @night.interruptions[at]
  reply = desk().patch("/interruptions/{@interruption_ids[at]}", "\{\"seconds\":{length * @unit}}")
  if end <= @now() {
    expect reply.text_at("error") == "already_over"
  } else if start + length <= @now() {
    expect reply.text_at("error") == "too_late"
  } else {
    @night.interruptions[at].end = start + length
    @check_displaced(reply)
  }
}

// The desk is told of just those whose cues were in the way.
fn LiveNight.check_displaced(self, reply: Reply) {
  in_the_way = @night.entries.filter(Entry { station, shot, .. } => {
    shot.cue is some(cue)
      and is_interrupted_in_model(@night, Appearance { station, reporter: shot.ask.reporter, cue })
  })

  expect reply.int_at("displaced.size") == in_the_way.size
  expect in_the_way.all(entry => reply.contains(entry.id))
}

pub fn LiveNight.end_interruption(edit self, at: Size) {
  Interruption { start, end, .. } = @night.interruptions[at]
  reply = desk().delete("/interruptions/{@interruption_ids[at]}")
  expect reply.status() == if end <= @now() { 409 } else { 204 }
  if @now() <= start {
    _ = @interruption_ids.remove(at)
    called_off = @night.interruptions.remove(at)
    @night = after_calling_off(@night, called_off, @now())
  } else {
    @night.interruptions[at].end = min(end, @now())
  }
}

pub fn LiveNight.put_reporter(edit self, name: Str, needs: Reporter) {
  var night = copy @night
  night.reporters[name] = needs
  body = Reporter {
    switch_seconds: needs.switch_seconds * @unit,
    stretch_seconds: needs.stretch_seconds * @unit,
    rest_seconds: needs.rest_seconds * @unit,
  }

  @set_up(night, desk().put("/reporters/{name}", json.encode(body)))
}

pub fn LiveNight.put_line(edit self, name: Str, switch: Int) {
  var night = copy @night
  night.lines[name] = Line { switch_seconds: switch }
  @set_up(night, desk().put("/lines/{name}", json.encode(Line { switch_seconds: switch * @unit })))
}

// New times are accepted just if every report allows them.
fn LiveNight.set_up(edit self, take night: Night, reply: Reply) {
  if keeps_the_rules(night) {
    expect reply.status() is 200 | 201
    @night = night
  } else {
    expect reply.text_at("error") == "schedule_conflict"
  }
}

// Reads what's new in each station's feed.
pub fn LiveNight.catch_up(edit self) {
  for station in @stations.keys() {
    edit follower = @stations.get(station) else panic("it's one of the keys")
    feed = json.decode<Feed>(follower.client.get("/requests?after={follower.revision}").body)
    follower.revision = feed.revision
    for view in feed.requests {
      at = @night.entries.find_where(entry => entry.station == station and entry.id == view.id)
        else panic("the feed has a request that isn't the station's")
      @night.entries[at].shot = @told(@night.entries[at].shot, view)
    }
  }

  // A station that asks about a request learns nothing that its feed left out.
  for at in 0..@night.entries.size {
    view = json.decode<ShotView>(@call_about(at, "GET", "").body)
    expect @told(@night.entries[at].shot, view) == @night.entries[at].shot
    expect (view.status == :on_air) == is_on_air(@night.entries[at].shot, @now())
    if view.cue is none and view.status != :on_air {
      expect (view.status == :aired) == @night.entries[at].shot.is_served
    }
  }
}

fn LiveNight.cue_of(self, view: CueView) -> Cue {
  Cue {
    line: view.line,
    start: @time_of(view.start),
    end: @time_of(view.end),
    is_shared: view.shared,
  }
}

// Checks that the view has what was asked for, and returns that with the view's cue and cuts.
fn LiveNight.told(self, asked: Shot, view: ShotView) -> Shot {
  range = Range { earliest: @time_of(view.earliest_start), latest: @time_of(view.latest_start) }
  (seconds, spare_seconds) = (view.seconds / @unit, (view.seconds - view.min_seconds) / @unit)
  expect Ask { reporter: view.reporter, range, seconds, format: view.format, spare_seconds }
    == asked.ask
  expect (view.consented, view.status == :canceled) == (asked.has_consented, asked.is_canceled)

  shot_with(asked, view.cue.map(cue => @cue_of(cue)), view.cut_short.map(cut => @cue_of(cut)))
}
