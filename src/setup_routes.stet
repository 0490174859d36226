// The routes by which the desk sets up the night.
import server/http { Request, Response }
import server/verbs { Verbs }
import ./access { Desk }
import ./names { Name }
import ./reporter { Reporter }
import ./state { database }

pub fn add_routes(edit router: http.Router<Text>) {
  // allow(mass-assignment): the desk sets every field of a reporter.
  router.write("PUT /reporters/:name", put_reporter)
}

fn put_reporter(desk: Desk, request: Request, name: Name, reporter: Reporter) -> Response {
  database.write(request, desk, (state, _) => {
    status: u16 = if state.reporters.has(name) { 200 } else { 201 }
    state.reporters.put(name, reporter)
    http.json_of(status, reporter)
  })
}
