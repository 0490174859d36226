// The route by which a station follows its cues. Each change to one of its requests gets the
// station's next revision, so a client that remembers the last one it saw misses nothing.
import error
import json { Json }
import server/http { Request }
import server/updates
import server/verbs { Verbs }
import ./access { Producer }
import ./state { database, State }
import ./times { second_of }
import ./views { ShotView }

const page_size = 200

pub fn add_routes(edit router: http.Router<Text>) { router.stream("GET /requests", follow) }

type WaitSeconds = Int where 0 <= it <= 25
data Position is http.Query { after: Size = 0, wait: WaitSeconds = 0 }

// `revision` is the next call's `after`.
data Changes is Json { revision: Int, has_more: Bool, requests: List<ShotView> }

fn follow(producer: Producer, edit out: http.Stream, request: Request, position: Position) {
  options = updates.PollOptions { max_wait: Duration.from_seconds(position.wait) }
  _ = updates.long_poll(request, producer.caller.id, options, edit out, () => {
    database.state().last_revision(producer.station) != position.after
  })

  now = second_of(Clock.now())
  changes =
    database.read(request, state => changes_after(state, producer.station, position.after, now))
  out.send(http.json_of(200, changes))
}

fn changes_after(state: State, station: Str, after: Int, now: Int) -> Changes {
  // The feed shows nothing but the station's own requests, as they're saved.
  claim if succeeds {
    every shown in result.requests {
      state.shots.row((station, shown.id)) is some(shot)
        and shown == views.of_shot(shown.id, shot, now)
    }
  }

  if not state.knows_revision(station, after) {
    // The data may have been restored from a backup, and waiting on would hide new cues.
    fail error.conflict("There's no such revision. Start again from 0.", code: "unknown_revision")
  }

  rows = state.revisions
    .all_by(it => it.in_order)
    .under(station)
    .after((station, after))
    .limit(page_size)
    .to_list()
  revision = rows.last()?.1 else after
  requests = rows.map(((key, _)) => {
    views.of_shot(key.1, state.shots.get(key) else panic("a revision has no shot"), now)
  })

  Changes { revision, has_more: revision < state.last_revision(station), requests }
}
