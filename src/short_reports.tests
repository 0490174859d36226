// Scenes in which producers would take less than they ask for. Each has Maya, one line and the
// default times.
import json
import server/scenarios { Reply, TestClient }
import ./scenes { at, desk, new_station, reread, speech_at, with_server }

with scenarios

data Asked { station: TestClient, reply: Reply }

fn with_one_line(scene: fn()) {
  with_server(() => {
    expect desk().put("/reporters/maya", `{}`).status() == 201
    expect desk().put("/lines/sat-1", `{}`).status() == 201
    scene()
  })
}

// Turns "60-90" or "60" into a body's fields.
fn length_fields(length: Str) -> Text {
  match length.cut('-') {
    (least, some(most)) => "\"min_seconds\":{least},\"seconds\":{most}"
    (only, none) => "\"seconds\":{only}"
  }
}

// `range` is "20:00:00-20:01:15", or one exact start.
fn ask(name: Str, length: Str, range: Str, format: Str = "exclusive") -> Asked {
  (earliest, latest) = range.cut('-')
  others = json.object()
    .put("reporter", "maya")
    .put("earliest_start", at(earliest))
    .put("latest_start", at(latest else earliest))
    .put("format", format)
    .finish()
  station = new_station(name)
  Asked { station, reply: station.post("/requests", "\{{length_fields(length)},{others[1..]}") }
}

fn Asked.now(self) -> Reply { reread(@station, @reply) }

test "every view of a request shows its minimum, which is its whole length unless it's given" {
  (length, expected) = each(("60-90", 60), ("1-90", 1), ("90-90", 90), ("90", 90), ("null-90", 90))
  with_one_line(() => {
    wxyz = ask("wxyz", length, "20:00:00")
    expect (wxyz.reply.int_at("min_seconds"), wxyz.reply.int_at("seconds")) == (expected, 90)
    expect wxyz.now().body == wxyz.reply.body
    expect wxyz.station.get("/requests").json_at("requests.0") == wxyz.reply.body

    speech = speech_at("20:00:00", 60)
    expect speech.int_at("displaced.0.request.min_seconds") == expected
    expect desk().get("/rundown").int_at("unbooked.0.request.min_seconds") == expected
  })
}

test "a minimum is a whole number from 1 to the length, and doesn't excuse one that's too long" {
  with_one_line(() => {
    for n, length in ["0-100", "101-100", "1.5-100", "3601-100"] {
      refused = ask("s{n}", length, "20:00:00").reply
      expect refused.status() == 400 and refused.text_at("field") == "min_seconds"
    }

    refused = ask("wxyz", "60-1201", "20:00:00").reply
    expect refused.status() == 409 and refused.text_at("error") == "too_long"
  })
}
