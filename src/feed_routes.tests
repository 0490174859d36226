import tasks
import server/scenarios { checkpoint, kill, start, wait }
import ./scenes { ask, at, desk, last_revision, new_station, path, poll, set_up_maya, with_server }

with scenarios

test "a station that's waiting hears at once when the desk moves its cue" {
  with_server(() => {
    set_up_maya()
    wxyz = new_station("wxyz")
    _ = ask(wxyz, "09:01:00", "09:10:00", "exclusive")
    seen = last_revision(wxyz)

    since = checkpoint().at
    (news, _) = tasks.all(
      () => wxyz.get("/requests?after={seen}&wait=25"),
      () => {
        wait(5s)
        desk().post("/interruptions", `{"reason":"a result","seconds":115}`)
      },
    )
    expect checkpoint().at - since < 6_000
    expect news.int_at("revision") == seen + 1
      and news.text_at("requests.0.cue.start") == at("09:02:10")
  })
}

test "the feed has just the station's own changes, including those that others caused" {
  with_server(() => {
    set_up_maya()
    (wxyz, kabc) = (new_station("wxyz"), new_station("kabc"))
    moved = ask(wxyz, "10:00:00", "10:10:00", "exclusive")
    kept = ask(wxyz, "11:00:00", "11:10:00", "exclusive")
    seen = last_revision(wxyz)
    _ = ask(kabc, "12:00:00", "12:00:00", "exclusive")
    expect wxyz.get("/requests?after={seen}&wait=3").body
      == "\{\"revision\":{seen},\"has_more\":false,\"requests\":[]}"

    _ = ask(kabc, "10:00:00", "10:00:00", "exclusive")
    kill()
    start([])
    news = poll(wxyz, seen)
    expect news.int_at("requests.size") == 1
      and news.text_at("requests.0.id") == moved.text_at("id")
    expect news.text_at("requests.0.cue.start") == at("10:01:10")

    _ = wxyz.delete(path(kept))
    expect poll(wxyz, news.int_at("revision")).text_at("requests.0.status") == "canceled"
    expect wxyz.get("/requests").int_at("requests.size") == 2
    next = last_revision(wxyz) + 1
    expect wxyz.get("/requests?after={next}&wait=25").text_at("error") == "unknown_revision"
  })
}

test "a long feed comes in pages" {
  with_server(() => {
    set_up_maya()
    wxyz = new_station("wxyz")
    for _ in 0..201 {
      _ = wxyz.delete(path(ask(wxyz, "10:00:00", "10:10:00", "shared")))
    }

    first = wxyz.get("/requests")
    expect first.int_at("requests.size") == 200 and first.json_at("has_more") == "true"
    second = wxyz.get("/requests?after={first.int_at("revision")}")
    expect second.int_at("requests.size") == 1 and second.json_at("has_more") == "false"
  })
}
