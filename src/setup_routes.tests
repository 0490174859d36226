import server/scenarios { anonymous, kill, start }
import ./scenes { desk, with_server }

with scenarios

test "the desk adds a reporter, who outlasts a crash" {
  with_server(() => {
    added = desk().put("/reporters/maya", `{"switch_seconds":10}`)
    expect added.status() == 201
    expect added.body == `{"switch_seconds":10,"stretch_seconds":1200,"rest_seconds":180}`

    kill()
    start([])
    expect desk().put("/reporters/maya", `{}`).status() == 200
  })
}

test "a reporter needs the desk's token, a plain name and times that are in range" {
  with_server(() => {
    expect anonymous().put("/reporters/maya", `{}`).status() == 401
    expect desk().put("/reporters/Maya", `{}`).status() == 404
    expect desk().put("/reporters/maya", `{"switch_seconds":-1}`).status() == 400
  })
}

test "there are at most 50 reporters" {
  with_server(() => {
    for n in 0..50 { expect desk().put("/reporters/r{n}", `{}`).status() == 201 }
    expect desk().put("/reporters/one-more", `{}`).status() == 409
  })
}
