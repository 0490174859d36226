// The routes by which the desk sets up the night.
import server/http { Request, Response, SignedIn }
import server/verbs { Verbs }
import ./access { Desk }
import ./names { Name }
import ./resources { Line, Reporter }
import ./state { database }

pub fn add_routes(edit router: http.Router<Text>) {
  // allow(mass-assignment): the desk sets every field of a reporter.
  router.write("PUT /reporters/:name", put_reporter)

  // allow(mass-assignment): the desk sets every field of a line.
  router.write("PUT /lines/:name", put_line)
  router.read("GET /reporters", list_reporters)
  router.read("GET /lines", list_lines)
}

fn put_reporter(desk: Desk, request: Request, name: Name, reporter: Reporter) -> Response {
  database.write(request, desk, (state, _) => {
    status: u16 = if state.reporters.has(name) { 200 } else { 201 }
    state.reporters.put(name, reporter)
    http.json_of(status, reporter)
  })
}

fn put_line(desk: Desk, request: Request, name: Name, line: Line) -> Response {
  database.write(request, desk, (state, _) => {
    status: u16 = if state.lines.has(name) { 200 } else { 201 }
    state.lines.put(name, line)
    http.json_of(status, line)
  })
}

fn list_reporters(_: SignedIn<Text>, request: Request) -> Map<Text, Reporter> {
  database.read(request, state => state.reporters.all().to_map())
}

fn list_lines(_: Desk, request: Request) -> Map<Text, Line> {
  database.read(request, state => state.lines.all().to_map())
}
