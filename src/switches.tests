// Scenes in which producers switch their requests to another reporter. Each has Maya, Omar, two
// lines and the default times, and begins at 19:00:00.
import json
import tasks
import server/scenarios { Reply, TestClient, kill, move_clock, start }
import ./scenes {
  at, desk, last_revision, move_range, new_station, path, poll, reread, wait_until, wanted,
  with_server,
}

with scenarios

data Asked { station: TestClient, reply: Reply }

fn with_two_reporters(scene: fn()) {
  with_server(() => {
    for name in ["/reporters/maya", "/reporters/omar", "/lines/sat-1", "/lines/sat-2"] {
      expect desk().put(name, `{}`).status() == 201
    }

    wait_until("19:00:00")
    scene()
  })
}

// The range begins at 20:00:00.
fn ask(
  name: Str,
  reporter: Str,
  format: Str = "exclusive",
  latest: Str = "20:00:00",
  seconds: Int = 60,
  min_seconds: Int? = none,
) -> Asked {
  others = wanted(reporter, "20:00:00", latest, seconds, format)
  station = new_station(name)
  reply = station.post("/requests", "\{\"min_seconds\":{min_seconds else seconds},{others[1..]}")
  Asked { station, reply }
}

fn Asked.now(self) -> Reply { reread(@station, @reply) }

fn Asked.try_switch(self, reporter: Str) -> Reply {
  @station.put("{path(@reply)}/reporter", json.object().put("reporter", reporter).finish())
}

// The reply is the request as it now is, with all that it asked for but the reporter.
fn Asked.switch_to(self, reporter: Str) {
  before = @now()
  reply = @try_switch(reporter)
  expect reply.status() == 200 and reply.body == @now().body
  for field in [
    "id", "earliest_start", "latest_start", "seconds", "min_seconds", "format", "consented",
    "displaced", "cut_short",
  ] {
    expect reply.json_at(field) == before.json_at(field)
  }
}

fn Asked.cancel(self) { expect @station.delete(path(@reply)).status() == 200 }

fn times_at(reply: Reply, field: Str) -> Text {
  "{reply.text_at("{field}.start")[11..19]}-{reply.text_at("{field}.end")[11..19]}"
}

// Returns the request's reporter, and its cue with * if that's shared, or else its status.
fn Asked.shown(self) -> Text {
  now = @now()
  if now.json_at("cue") == "null" { return "{now.text_at("reporter")} {now.text_at("status")}" }

  mark = if now.json_at("cue.shared") == "true" { "*" } else { "" }
  "{now.text_at("reporter")} {times_at(now, "cue")}{mark}"
}

// Takes one reporter, or one line.
fn take_for_speech(kind: Str, name: Text, from: Str, seconds: Int) -> Reply {
  names: List<Text> = [name]
  body = json.object().put("reason", "a speech").put("start", at(from)).put("seconds", seconds)
  desk().post("/interruptions", body.put(kind, names).finish())
}

fn call_off(interruption: Reply) {
  expect desk().delete("/interruptions/{interruption.text_at("id")}").status() == 204
}

fn is_refused(reply: Reply, code: Str) -> Bool {
  reply.status() == 409 and reply.text_at("error") == code
}

test "a request that waits is booked when it switches to a free reporter" {
  with_two_reporters(() => {
    (wxyz, kabc) = (ask("wxyz", "maya"), ask("kabc", "maya"))
    expect kabc.shown() == "maya waiting"
    seen = last_revision(kabc.station)
    kabc.switch_to("omar")

    for _ in 0..2 {
      expect kabc.shown() == "omar 20:00:00-20:01:00" and wxyz.now().body == wxyz.reply.body
      expect poll(kabc.station, seen).json_at("requests") == "[{kabc.now().body}]"

      rundown = desk().get("/rundown")
      expect rundown.int_at("reports.size") == 2 and rundown.int_at("unbooked.size") == 0
      expect [0, 1].map(n => rundown.text_at("reports.{n}.reporter")) == ["maya", "omar"]
      expect rundown.text_at("reports.0.line") != rundown.text_at("reports.1.line")
      kill()
      start([])
    }
  })
}

test "a switch gives up the cue even if there's no room, and that time goes to one who waits" {
  with_two_reporters(() => {
    (wxyz, kabc, ktop) = (ask("wxyz", "maya"), ask("kabc", "maya"), ask("ktop", "omar"))
    wxyz.switch_to("omar")
    expect wxyz.shown() == "omar waiting" and kabc.shown() == "maya 20:00:00-20:01:00"
    expect ktop.now().body == ktop.reply.body
  })
}

test "a request that switches keeps its place in the queue" {
  with_two_reporters(() => {
    (wxyz, kabc, ktop) = (ask("wxyz", "maya"), ask("kabc", "omar"), ask("ktop", "omar"))
    wxyz.switch_to("omar")
    expect wxyz.shown() == "omar waiting"
    kabc.cancel()
    expect wxyz.shown() == "omar 20:00:00-20:01:00" and ktop.shown() == "omar waiting"
  })
}

test "a request that switches leaves its shared report, which grows, and can join it again" {
  with_two_reporters(() => {
    wxyz = ask("wxyz", "maya", "shared", seconds: 90, min_seconds: 60)
    kabc = ask("kabc", "maya", "shared")
    expect [wxyz, kabc].all(each => each.shown() == "maya 20:00:00-20:01:00*")
    kabc.switch_to("omar")
    expect wxyz.shown() == "maya 20:00:00-20:01:30" and kabc.shown() == "omar 20:00:00-20:01:00"
    kabc.switch_to("maya")
    expect [wxyz, kabc].all(each => each.shown() == "maya 20:00:00-20:01:00*")
  })
}

test "a displaced request can switch, and stays with that reporter when the speech is off" {
  with_two_reporters(() => {
    wxyz = ask("wxyz", "maya", latest: "20:02:00")
    wait_until("19:30:00")
    speech = take_for_speech("reporters", "maya", "19:59:00", 600)
    expect wxyz.shown() == "maya waiting"

    wxyz.switch_to("omar")
    switched = wxyz.now()
    expect wxyz.shown() == "omar 20:00:00-20:01:00" and switched.json_at("displaced") == "true"
    call_off(speech)
    expect wxyz.now().body == switched.body
  })
}

test "an exclusive request that switches is merged only with consent, which it keeps" {
  with_two_reporters(() => {
    (wxyz, kabc) = (ask("wxyz", "omar", "shared"), ask("kabc", "maya"))
    kabc.switch_to("omar")
    expect kabc.shown() == "omar waiting"
    _ = kabc.station.put("{path(kabc.reply)}/consent", "")
    expect [wxyz, kabc].all(each => each.shown() == "omar 20:00:00-20:01:00*")

    kabc.switch_to("maya")
    expect wxyz.shown() == "omar 20:00:00-20:01:00" and kabc.shown() == "maya 20:00:00-20:01:00"
    expect kabc.now().json_at("consented") == "true"
  })
}

test "a switch that's refused, or that names the same reporter, changes nothing" {
  with_two_reporters(() => {
    expect desk().put("/reporters/omar", `{"stretch_seconds":100}`).status() == 200
    wxyz = ask("wxyz", "maya", seconds: 120, min_seconds: 60)
    seen = last_revision(wxyz.station)
    expect is_refused(wxyz.try_switch("omar"), "too_long")
    for body in [`{"reporter":"nobody"}`, `{}`] {
      refused = wxyz.station.put("{path(wxyz.reply)}/reporter", body)
      expect refused.status() == 400 and refused.text_at("field") == "reporter"
    }

    expect Asked { ..wxyz, station: new_station("kabc") }.try_switch("omar").status() == 404
    wxyz.switch_to("maya")
    expect wxyz.now().body == wxyz.reply.body
    expect poll(wxyz.station, seen).int_at("requests.size") == 0

    wxyz.cancel()
    expect is_refused(wxyz.try_switch("maya"), "canceled")
  })
}

test "a firm cue can't be switched, and a missed request stays missed until it has a new range" {
  with_two_reporters(() => {
    (wxyz, kabc) = (ask("wxyz", "maya"), ask("kabc", "maya"))
    for (now, code) in [("19:59:40", "too_late"), ("20:00:00", "already_started")] {
      wait_until(now)
      expect ["omar", "maya"].all(reporter => is_refused(wxyz.try_switch(reporter), code))
    }

    kabc.switch_to("omar")
    expect kabc.shown() == "omar missed"
    _ = move_range(kabc.station, kabc.reply, "20:05:00", "20:05:00")
    expect kabc.shown() == "omar 20:05:00-20:06:00"
  })
}

// WXYZ has Maya for ten minutes, until the desk takes its line for a minute from 20:05:00. Returns
// that interruption too.
fn cut_after_five_minutes() -> (Asked, Reply) {
  wxyz = ask("wxyz", "maya", seconds: 600)
  wait_until("20:00:05")
  speech = take_for_speech("lines", wxyz.reply.text_at("cue.line"), "20:05:00", 60)
  expect is_refused(wxyz.try_switch("omar"), "already_started")
  wait_until("20:05:00")
  (wxyz, speech)
}

fn listed(filter: Str = "") -> Text {
  rundown = desk().get("/rundown?from={at("20:00:00")}{filter}")
  var found = List<Text>()
  for n in 0..rundown.int_at("reports.size") {
    found.push("{rundown.text_at("reports.{n}.reporter")} {times_at(rundown, "reports.{n}")}")
  }

  for n in 0..rundown.int_at("unbooked.size") {
    found.push(rundown.text_at("unbooked.{n}.station"))
  }

  found.join(", ")
}

test "the rundown lists a cut report under the reporter who gave it" {
  with_two_reporters(() => {
    (wxyz, _) = cut_after_five_minutes()
    wxyz.switch_to("omar")
    expect listed("&reporter=maya") == "maya 20:00:00-20:05:00"
    expect listed("&reporter=omar") == "wxyz"

    _ = move_range(wxyz.station, wxyz.reply, "20:06:00", "20:06:00")
    kill()
    start([])
    expect listed() == "maya 20:00:00-20:05:00, omar 20:06:00-20:16:00"
    expect listed("&reporter=omar") == "omar 20:06:00-20:16:00"
  })
}

test "that report counts toward their stretch, and not the new reporter's" {
  (reporter, expected) = each(("maya", "20:08:00"), ("omar", "20:06:00"))
  with_two_reporters(() => {
    (wxyz, _) = cut_after_five_minutes()
    wxyz.switch_to("omar")
    body = wanted(reporter, "20:06:00", "20:30:00", 1_200, "exclusive")
    expect new_station("kabc").post("/requests", body).text_at("cue.start") == at(expected)
  })
}

test "a request with a cut can switch to a reporter who was on air then, or taken" {
  is_taken = each(false, true)
  with_two_reporters(() => {
    speech =
      take_for_speech("reporters", "omar", if is_taken { "20:00:00" } else { "21:00:00" }, 600)
    _ = ask("kabc", "omar", seconds: 600)
    (wxyz, _) = cut_after_five_minutes()
    wxyz.switch_to("omar")
    overrun = desk().patch("/interruptions/{speech.text_at("id")}", `{"seconds":900}`)
    expect overrun.status() == 200 and times_at(wxyz.now(), "cut_short.0") == "20:00:00-20:05:00"
  })
}

test "a report gets its ending back only with its own reporter, if the clock is put back" {
  is_switched_back = each(false, true)
  with_two_reporters(() => {
    (wxyz, speech) = cut_after_five_minutes()
    wxyz.switch_to("omar")
    if is_switched_back { wxyz.switch_to("maya") }
    move_clock(-2m)
    call_off(speech)
    expect wxyz.shown() == if is_switched_back { "maya 20:00:00-20:10:00" } else { "omar on_air" }
  })
}

test "a request whose cut report served it can't be switched" {
  with_two_reporters(() => {
    wxyz = ask("wxyz", "maya", latest: "20:30:00", seconds: 600, min_seconds: 300)
    wait_until("20:05:00")
    _ = take_for_speech("reporters", "maya", "20:05:00", 60)
    expect is_refused(wxyz.try_switch("omar"), "already_started")
  })
}

test "a switch can be made until the second that the cue is firm" {
  (now, expected) = each(("19:59:30", "omar"), ("19:59:31", "maya"))
  with_two_reporters(() => {
    wxyz = ask("wxyz", "maya")
    wait_until(now)
    _ = wxyz.try_switch("omar")
    expect wxyz.shown() == "{expected} 20:00:00-20:01:00"
  })
}

test "naming the same reporter keeps a cue that isn't the earliest, unless it's now too long" {
  with_two_reporters(() => {
    kabc = ask("kabc", "maya")
    wxyz = ask("wxyz", "maya", latest: "20:05:00")
    kabc.cancel()
    wxyz.switch_to("maya")
    expect wxyz.shown() == "maya 20:01:15-20:02:15"

    ktop = ask("ktop", "maya", seconds: 1_000)
    expect desk().put("/reporters/maya", `{"stretch_seconds":900}`).status() == 200
    expect is_refused(ktop.try_switch("maya"), "too_long")
  })
}

test "two stations can trade reporters at once" {
  with_two_reporters(() => {
    (wxyz, kabc) = (ask("wxyz", "maya"), ask("kabc", "omar"))
    (first, second) = simulate(
      only: [],
      () => tasks.all(() => wxyz.try_switch("omar"), () => kabc.try_switch("maya")),
    )
    expect (first.status(), second.status()) == (200, 200)
    expect wxyz.shown() == "omar 20:00:00-20:01:00" and kabc.shown() == "maya 20:00:00-20:01:00"
  })
}
