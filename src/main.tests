// Tests of the whole server: callers who act at once, failures, and requests that are made up.
import json
import tasks
import server/access_test { Customer }
import server/request_search
import server/scenarios { Reply, TestClient, power_loss, start }
import server/two_worlds
import ./scenes {
  ask, at, desk, holder_of_key, last_revision, move_range, new_station, path, poll, reread,
  set_up_maya, speech_at, wait_until, wanted, with_server,
}

with scenarios

test "when three stations want the same minute to themselves, one gets it" {
  with_server(() => {
    set_up_maya()
    stations = ["wxyz", "kabc", "ktop"].map(name => new_station(name))
    replies = simulate(only: [], () => {
      tasks.map_index(3, at => ask(stations[at], "10:00:00", "10:00:30", "exclusive"))
    })

    expect replies.map(reply => reply.text_at("status")).sorted()
      == ["booked", "waiting", "waiting"]
    expect desk().get("/rundown").int_at("reports.size") == 1
  })
}

test "a request, a withdrawn consent and an interruption may come in any order" {
  with_server(() => {
    set_up_maya()
    (wxyz, kabc) = (new_station("wxyz"), new_station("kabc"))
    first = ask(wxyz, "09:01:00", "09:02:10", "exclusive")
    _ = wxyz.put("{path(first)}/consent", "")
    (second, withdrawn, result) = simulate(
      only: [],
      () => tasks.all(
        () => ask(kabc, "09:01:00", "09:02:10", "shared"),
        () => wxyz.delete("{path(first)}/consent"),
        () => desk()
          .post("/interruptions", `{"reason":"a","start":"2027-03-01T09:01:00Z","seconds":60}`),
      ),
    )
    expect (second.status(), withdrawn.status(), result.status()) == (201, 200, 201)

    rundown = desk().get("/rundown")
    expect rundown.int_at("reports.size") == 1 and rundown.int_at("unbooked.size") == 1
    expect rundown.text_at("reports.0.start") == at("09:02:10")
    expect rundown.int_at("reports.0.stations.size") == 1
  })
}

test "two new lengths and a request that needs their seconds may come in any order" {
  with_server(() => {
    set_up_maya()
    (wxyz, kabc, ktop) = (new_station("wxyz"), new_station("kabc"), new_station("ktop"))
    sharing = [wxyz, kabc].map(station => ask(station, "10:00:00", "10:00:00", "shared"))
    (first, second, third) = simulate(
      only: [],
      () => tasks.all(
        () => wxyz.put("{path(sharing[0])}/length", `{"min_seconds":30,"seconds":90}`),
        () => kabc.put("{path(sharing[1])}/length", `{"min_seconds":40,"seconds":75}`),
        () => ask(ktop, "10:00:55", "10:00:55", "exclusive"),
      ),
    )
    expect (first.status(), second.status(), third.status()) == (200, 200, 201)

    rundown = desk().get("/rundown")
    expect rundown.int_at("reports.size") == 2 and rundown.int_at("unbooked.size") == 0
    expect rundown.text_at("reports.0.end") == at("10:00:45")
  })
}

test "a report gets its ending back unless a request for that time is booked first" {
  with_server(() => {
    set_up_maya()
    (wxyz, kabc) = (new_station("wxyz"), new_station("kabc"))
    first = ask(wxyz, "09:01:00", "09:01:00", "exclusive")
    wait_until("09:01:00")
    speech = speech_at("09:01:30", 5)
    (second, called_off) = simulate(
      only: [],
      () => tasks.all(
        () => ask(kabc, "09:01:50", "09:01:50", "exclusive"),
        () => desk().delete("/interruptions/{speech.text_at("id")}"),
      ),
    )
    expect (second.status(), called_off.status()) == (201, 204)
    expect reread(kabc, second).body == second.body
    expect (reread(wxyz, first).json_at("cue") == "null") == (second.text_at("status") == "booked")
  })
}

fn call_ohio() -> Reply {
  desk()
    .with_header("idempotency-key", "ohio")
    .post("/interruptions", `{"reason":"Ohio","start":"2027-03-01T20:00:00Z","seconds":60}`)
}

test "whatever fails, an interruption is saved with its new cues or not at all, and only once" {
  with_server(() => {
    set_up_maya()
    wxyz = new_station("wxyz")
    asked = ask(wxyz, "20:00:00", "20:10:00", "exclusive")
    seen = last_revision(wxyz)
    reply = simulate(() => call_ohio())

    is_saved = desk().get("/interruptions").body != "[]"
    expect is_saved or reply.end is not :status(201)
    expect reread(wxyz, asked).text_at("cue.start")
      == at(if is_saved { "20:01:10" } else { "20:00:00" })
    expect if is_saved { last_revision(wxyz) > seen } else { last_revision(wxyz) == seen }

    expect call_ohio().status() == 201
    power_loss()
    start([])
    expect desk().get("/interruptions").int_at("size") == 1
    expect poll(wxyz, seen).text_at("requests.0.cue.start") == at("20:01:10")
  })
}

fn with_reporters(scene: fn()) {
  with_server(() => {
    set_up_maya()
    expect desk().put("/reporters/omar", `{}`).status() == 201
    scene()
  })
}

const desk_routes: List<Text> = [
  "/stations/*",
  "/lines/*",
  "PUT /reporters/:name",
  "/interruptions/*",
  "/rundown",
]

// The access test can't make up a valid minimum, so its requests have to show it one.
fn ask_with_minimum(station: TestClient, earliest: Str, latest: Str, format: Str) -> Reply {
  body = wanted("maya", earliest, latest, 60, format)
  station.post("/requests", body.replace(`"seconds"`, `"min_seconds":45,"seconds"`))
}

// The access test and the request search find each route by themselves, and copy these requests
// with other values.
fn set_up_station(name: Str) -> Customer {
  _ = new_station(name)
  station = holder_of_key(desk().post("/stations/{name}/key", ""))
  asked = ask_with_minimum(station, "09:02:00", "09:03:00", "exclusive")
  _ = station.put("{path(asked)}/consent", "")
  _ = ask_with_minimum(station, "09:02:00", "09:03:10", "shared")
  later = ask_with_minimum(station, "09:30:00", "09:35:00", "exclusive")
  _ = move_range(station, later, "09:30:00", "09:40:00")
  _ = station.put("{path(later)}/length", `{"min_seconds":45,"seconds":60}`)
  _ = station.put("{path(later)}/reporter", `{"reporter":"omar"}`)

  speech = json.object().put("reason", "a").put("start", at("09:30:00")).put("seconds", 60)
  id = desk().post("/interruptions", speech.finish()).text_at("id")
  _ = desk().patch("/interruptions/{id}", `{"seconds":90}`)
  Customer { people: [station], staff: [desk()], staff_only: desk_routes }
}

// A station's revision rightly goes up when another's request is merged with its own, so this can't
// judge the feed. The test after it does.
test "each route keeps stations apart" {
  set_time_limit(5m)
  access_test.run(with_reporters, set_up_station, [:shared_reply("GET /requests")])
}

// Each station has an hour to itself, so neither moves the other's cues.
fn set_up_lone_station(name: Str) -> Customer {
  hour = 10 + (access_test.names.find(name) else panic("it's one of the test's names"))
  station = new_station(name)
  asked = ask_with_minimum(station, "{hour}:02:00", "{hour}:03:00", "exclusive")
  _ = station.put("{path(asked)}/consent", "")
  _ = move_range(station, asked, "{hour}:02:00", "{hour}:10:00")
  _ = station.put("{path(asked)}/length", `{"min_seconds":45,"seconds":60}`)
  _ = station.put("{path(asked)}/reporter", `{"reporter":"omar"}`)
  Customer { people: [station], staff: [desk()], staff_only: desk_routes }
}

test "so does the feed, when their requests don't compete" {
  set_time_limit(5m)
  access_test.run(with_reporters, set_up_lone_station)
}

// A station that asks for the same time is rightly given another. So its writes are tried only
// against a request that's been canceled.
test "a station can't tell that another has made a request, except by competing with it" {
  is_canceled = each(false, true)
  competing: List<Str> = if is_canceled {
    []
  } else {
    ["POST /requests", "PUT /requests/:id/range"]
  }

  two_worlds.run(with_reporters, worlds => {
    (wxyz, kabc) = (new_station("wxyz"), new_station("kabc"))
    _ = ask(kabc, "10:00:00", "10:10:00", "exclusive")
    _ = ask(wxyz, "14:00:00", "14:10:00", "shared")
    _ = worlds.secretly(owner: wxyz, outsiders: [kabc], () => {
      asked = ask(wxyz, "15:00:00", "15:10:00", "shared")
      if is_canceled { wxyz.delete(path(asked)) } else { asked }
    })

    _ = ask(kabc, "11:00:00", "11:10:00", "shared")
    last = last_revision(kabc)
    worlds.also_get([
      "/requests?after={last - 1}",
      "/requests?after={last}&wait=1",
      "/requests?after={last + 1}",
    ])
  }, except: competing)
}

test "no sequence of requests breaks a rule" (seed: request_search.Seed) {
  request_search.run(with_reporters, seed, set_up_station)
}
