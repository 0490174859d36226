// The routes by which the desk sets up the night.
import codec
import error
import json { Json }
import server/auth
import server/http { Request, Response, SignedIn }
import server/verbs { Verbs }
import ./access { Desk }
import ./names { Name }
import ./resources { Line, Reporter }
import ./state { database, State, Station }
import ./times { second_of }

pub fn add_routes(edit router: http.Router<Text>) {
  // allow(mass-assignment): the desk sets every field of a reporter.
  router.write("PUT /reporters/:name", put_reporter)

  // allow(mass-assignment): the desk sets every field of a line.
  router.write("PUT /lines/:name", put_line)
  router.read("GET /reporters", list_reporters)
  router.read("GET /lines", list_lines)
  router.write("POST /stations", add_station)
  router.write("POST /stations/:name/key", replace_key)
  router.read("GET /stations", list_stations)
}

// A new line or a shorter rest may let those who are waiting in, but a longer one displaces nobody.
fn adapt_schedule(edit state: State, now: Int) {
  if not state.night(now).is_safe() {
    fail error.conflict(
      "The night's reports don't leave that much time.",
      code: "schedule_conflict",
    )
  }

  state.replan(now, _ => true)
}

fn put_reporter(desk: Desk, request: Request, name: Name, reporter: Reporter) -> Response {
  database.write(request, desk, (state, tx) => {
    status: u16 = if state.reporters.has(name) { 200 } else { 201 }
    state.reporters.put(name, reporter)
    adapt_schedule(edit state, second_of(tx.now))
    http.json_of(status, reporter)
  })
}

fn put_line(desk: Desk, request: Request, name: Name, line: Line) -> Response {
  database.write(request, desk, (state, tx) => {
    status: u16 = if state.lines.has(name) { 200 } else { 201 }
    state.lines.put(name, line)
    adapt_schedule(edit state, second_of(tx.now))
    http.json_of(status, line)
  })
}

fn list_reporters(_: SignedIn<Text>, request: Request) -> Map<Text, Reporter> {
  database.read(request, state => state.reporters.all().to_map())
}

fn list_lines(_: Desk, request: Request) -> Map<Text, Line> {
  database.read(request, state => state.lines.all().to_map())
}

data NamedStation is Json { name: Name }

fn add_station(desk: Desk, request: Request, station: NamedStation) -> Response {
  key = auth.new_token()
  database.write(request, desk, (state, _) => {
    if state.stations.has(station.name) {
      fail error.conflict("A station already has that name.", code: "name_taken")
    }

    state.stations.insert(station.name, Station { key_hash: codec.hex(key.hash) })
    http.json_of(201, station).with_token("key", key)
  })
}

fn replace_key(desk: Desk, request: Request, name: Name) -> Response {
  key = auth.new_token()
  database.write(request, desk, (state, _) => {
    is_found = state.stations.update(name, station => { station.key_hash = codec.hex(key.hash) })
    if not is_found { fail error.not_found() }
    http.json_of(200, NamedStation { name }).with_token("key", key)
  })
}

fn list_stations(_: Desk, request: Request) -> List<Text> {
  database.read(request, state => state.stations.all().keys())
}
