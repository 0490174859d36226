// The stored data, and the rules that every change to it follows.
import error
import server/saved_state { Tx }
import server/store
import ./access
import ./endings
import ./guarantees
import ./interruption { Interruption }
import ./night { Entry, Night }
import ./planner
import ./promises
import ./resources { Line, Reporter }
import ./safety
import ./shot { Cue, Shot }
import ./timeline { Span }
import ./times { second_of }

pub data Station { key_hash: Text }
pub data StationIndexes { key_hash: store.Index<Text> }

pub StationIndexes is store.Indexes<Text, Station> {
  fn add_keys(edit self, _name: Text, station: Station) { @key_hash.add_unique(station.key_hash) }
}

// A shot's station, and its id. Ids are in the order in which the shots were requested.
pub type ShotKey = (Text, Text)

pub data ShotIndexes { last_start: store.Index<Int> }

pub ShotIndexes is store.Indexes<ShotKey, Shot> {
  fn add_keys(edit self, _key: ShotKey, shot: Shot) {
    if shot.last_start() is some(second) { @last_start.add(second) }
  }
}

pub data InterruptionIndexes { end: store.Index<Int> }

pub InterruptionIndexes is store.Indexes<Text, Interruption> {
  fn add_keys(edit self, _id: Text, interruption: Interruption) { @end.add(interruption.end) }
}

// JavaScript can't read a larger number exactly.
const revision_limit = 1 << 53

pub data RevisionIndexes { in_order: store.Index<(Text, Int)> }

pub RevisionIndexes is store.Indexes<ShotKey, Int> {
  fn add_keys(edit self, key: ShotKey, revision: Int) { @in_order.add_unique((key.0, revision)) }
}

pub type State {
  pub reporters: store.Table<Text, Reporter> = store.Table(),
  pub lines: store.Table<Text, Line> = store.Table(),
  pub stations: store.Table<Text, Station, store.InMemory, StationIndexes> = store.Table(),
  pub shots: store.Table<ShotKey, Shot, store.InMemory, ShotIndexes> = store.Table(),
  // When each shot last changed, in a count that's kept for each station.
  pub readonly revisions: store.Table<ShotKey, Int, store.InMemory, RevisionIndexes> =
    store.Table(),
  // The revision that a station's count skipped from, by the one that it skipped to.
  skips: store.Table<(Text, Int), Int> = store.Table(),
  // The stations whose counts have skipped since the server started.
  has_skipped: store.Table<Text, Bool, store.Unsaved> = store.Table(),
  pub interruptions: store.Table<Text, Interruption, store.InMemory, InterruptionIndexes> =
    store.Table(),
}

pub State is store.Tables

pub const database = saved_state.Database<State>.new()

pub fn State.last_revision(self, station: Str) -> Int {
  @revisions.all_by(it => it.in_order).under(station).reversed().limit(1).values().first() else 0
}

// Whether the station's count has been at this revision, in the data as it now is.
pub fn State.knows_revision(self, station: Str, revision: Int) -> Bool {
  next_skip = @skips.all().under(station).after((station, revision)).limit(1).values().first()
  revision <= (next_skip else @last_revision(station))
}

// Any start may be on a copy, whose next revisions have already been given out for other changes.
// So each station's count then skips, by a random amount since the clock may have gone back too.
fn State.add_revision(edit self, key: ShotKey) {
  station = key.0
  last = @last_revision(station)
  var next = last + 1
  if not @has_skipped.has(station) {
    // This is a small share of the numbers that are left, so restarts don't use them up.
    next += Random.below((revision_limit - last) / 65_536)
    @skips.insert((station, next), last)
    @has_skipped.insert(station, true)
  }

  @revisions.put(key, next)
}

// Leaves out the shots of over a day ago. No report, stretch or rest is long enough for those to
// matter, so earlier elections don't slow this one.
pub fn State.night(self, now: Int) -> Night {
  claim result.since == now - times.day
  claim every name: Text { result.reporters.get(name) == @reporters.row(name) }
  claim every name: Text { result.lines.get(name) == @lines.row(name) }
  claim every id: Text {
    if @interruptions.row(id) is some(interruption) and interruption.end >= result.since {
      result.interruptions.has(interruption)
    }
  }

  claim every entry in result.entries { @shots.row((entry.station, entry.id)) == some(entry.shot) }
  claim every key: ShotKey {
    every cue: Cue {
      if @shots.row(key) is some(shot) and shot.airs(cue) and cue.start >= result.since {
        result.entries.has(Entry { station: key.0, id: key.1, shot })
      }
    }
  }

  since = now - times.day
  rows = @shots.all_by(it => it.last_start).from(since).to_list()
  prove every key: ShotKey {
    if @shots.row(key) is some(shot) and shot.last_start() is some(last) and last >= since {
      rows.has((key, shot))
    }
  }

  var entries = List<Entry>()
  for ((station, id), shot) in take rows { entries.push(Entry { station, id, shot }) }

  Night {
    since,
    reporters: @reporters.all().to_map(),
    lines: @lines.all().to_map(),
    interruptions: @interruptions.all_by(it => it.end).from(since).values(),
    entries,
  }
}

// Plans the night again after a change, and saves the cues that differ.
pub fn State.replan(edit self, now: Int, is_affected: fn(Entry) -> Bool, freed: Span? = none) {
  var night = @night(now)
  planner.replan(edit night, now, is_affected, freed: freed)
  @save_shots(night)
}

// Saves a new or changed interruption, and rebooks around it. Returns the shots that it displaced.
pub fn State.interrupt(edit self, id: Str, interruption: Interruption, now: Int) -> List<ShotKey> {
  // If it's been shortened, those near the time that it gave back may now fit.
  var start: Int = interruption.start
  var end: Int = max(interruption.end, @interruptions.get(id)?.end else interruption.end)
  @interruptions.put(id, interruption)

  // So may those near any report that's in its way, even a cut one. That can reach well past it.
  var night = @night(now)
  for airing in night.airings() {
    if not safety.runs_into(airing, interruption) { continue }
    start = min(start, airing.cue.start)
    end = max(end, airing.cue.end)
  }

  displaced =
    night.displace(interruption, now).map(at => (night.entries[at].station, night.entries[at].id))
  planner.replan(edit night, now, _ => false, freed: Span { start, end })
  @save_shots(night)
  displaced
}

// Removes an interruption that hasn't begun. What's on air gets its time before those who wait.
pub fn State.call_off(edit self, id: Str, interruption: Interruption, now: Int) {
  @interruptions.remove(id)
  var night = @night(now)
  var start: Int = interruption.start, end: Int = interruption.end

  // A request that has its report back is no longer in anyone's way in the rest of its range.
  for at in endings.give_back(edit night, interruption, now) {
    ask = night.entries[at].shot.ask
    start = min(start, ask.range.earliest)
    end = max(end, ask.range.latest + ask.seconds)
  }

  planner.replan(edit night, now, _ => false, freed: Span { start, end })
  @save_shots(night)
}

fn State.save_shots(edit self, night: Night) {
  for Entry { station, id, shot } in night.entries {
    if @shots.read((station, id), saved => saved == shot) != true {
      @shots.put((station, id), shot)
    }
  }
}

pub State is saved_state.Stored {
  // A key may be replaced while a request that used it is still running.
  fn check_caller(self, user: saved_state.AppUser, _now: Moment) {
    hash = user.key_hash else return
    if @stations.count_by(it => it.key_hash, hash) == 0 {
      fail error.new(401, code: "key_replaced")
    }
  }

  // This is here and not in the routes, so that none can change a cue without telling its station.
  fn add_to_change(before: State, edit after: State, edit _tx: Tx) {
    var changed = List<ShotKey>()
    _ = after.shots.all_changes(before.shots, (key, _, _) => {
      changed.push(key)
      true
    })

    for key in changed { after.add_revision(key) }
  }

  // This runs after every change, whichever route made it. If a rule is broken, nothing is saved.
  fn rules(before: State, after: State, edit tx: Tx) {
    claim if tx.broken_rule is none {
      guarantees.knows_every_reporter_and_line(after, second_of(tx.now))
    }

    claim if tx.broken_rule is none {
      guarantees.nothing_carries_two_reports(after, second_of(tx.now))
    }

    claim if tx.broken_rule is none { guarantees.leaves_time_to_switch(after, second_of(tx.now)) }
    claim if tx.broken_rule is none { guarantees.leaves_time_to_rest(after, second_of(tx.now)) }
    claim if tx.broken_rule is none { guarantees.stays_off_what_is_taken(after, second_of(tx.now)) }

    // A new table won't compile until it's listed here.
    State {
      reporters,
      lines,
      stations,
      shots: _,
      revisions: _,
      skips: _,
      has_skipped: _,
      interruptions,
    } = after

    has_same_setup = reporters.all_changes(before.reporters, (_, _, _) => false)
      and lines.all_changes(before.lines, (_, _, _) => false)
      and stations.all_changes(before.stations, (_, was, new) => was?.key_hash == new?.key_hash)
      and interruptions.all_changes(before.interruptions, (_, _, _) => false)
    tx.guard_rule(
      "only the desk sets up the night or interrupts it",
      tx.role == access.desk_role or has_same_setup,
    )

    now = second_of(tx.now)
    night = after.night(now)
    prove every airing: safety.Airing {
      guarantees.is_saved(airing, after, now) == night.has_airing(airing)
    }

    guard_wishes(before, after, edit tx)
    guard_cues(before, after, night, edit tx)

    is_safe = night.is_safe()
    prove if is_safe { guarantees.leaves_time_to_rest(after, now) } by {
      guarantees.rests_are_saved(night.airings(), after, now)
    }

    tx.guard_rule("the schedule has no clash, and leaves time to switch and rest", is_safe)
    guard_quotas(before, after, night, edit tx)
  }
}

fn guard_wishes(before: State, after: State, edit tx: Tx) {
  only_own_asks = after.shots.all_changes(before.shots, ((station, _), was, new) => {
    access.station_of(tx.user_id) == some(station[..]) or promises.has_same_wishes(was, new)
  })

  tx.guard_rule("only its own station makes, changes or consents for a request", only_own_asks)

  // Or else making room for one request could cancel another of the same station's.
  var changed = 0
  _ = after.shots.all_changes(before.shots, (_, was, new) => {
    if not promises.has_same_wishes(was, new) { changed += 1 }
    true
  })

  tx.guard_rule("a station makes or changes one request at a time", changed <= 1)

  are_same =
    after.shots.all_changes(before.shots, (_, was, new) => promises.is_same_request(was, new))
  tx.guard_rule("a request stays on record, with its format", are_same)

  keeps_reporters =
    after.shots.all_changes(before.shots, (_, was, new) => promises.keeps_cut_reporters(was, new))
  tx.guard_rule("a cut report stays with the reporter who gave it", keeps_reporters)

  now = second_of(tx.now)
  are_left_alone = after.shots.all_changes(
    before.shots,
    (_, was, new) => promises.is_left_alone_on_air(was, new, now),
  )
  tx.guard_rule("a request isn't changed or canceled while it's on air", are_left_alone)
}

fn guard_cues(before: State, after: State, night: Night, edit tx: Tx) {
  now = second_of(tx.now)

  // One that was already there can't be why a booking has to go.
  var new_interruptions = List<Interruption>(), called_off = List<Interruption>()
  _ = after.interruptions.all_changes(before.interruptions, (_, was, new) => {
    if new is some(interruption) { new_interruptions.push(interruption) }
    if new is none and was is some(interruption) { called_off.push(interruption) }
    true
  })

  gives_notice = after.shots.all_changes(before.shots, (key, was, new) => {
    promised = part_that_stays(night, new_interruptions, key, was, now) else was?.cue
    promises.has_notice(promised, new?.cue, now)
      or is_restored(night, called_off, key, was, new, now)
  })

  tx.guard_rule("a new cue has 30 seconds' notice", gives_notice)

  // This doesn't ask who is calling, since a station's own call mustn't cost it another booking.
  keeps_bookings = after.shots.all_changes(before.shots, ((station, id), was, new) => {
    shot = was else return true
    promised = shot.cue else return true
    promises.keeps_booking(shot, new, now)
      or night.is_interrupted_by(new_interruptions, Entry { station, id, shot }, promised)
      or is_restored(night, called_off, (station, id), was, new, now)
  })

  tx.guard_rule("a booking isn't taken away, or moved at the last moment", keeps_bookings)

  keeps_firm_starts = after.shots.all_changes(before.shots, (key, was, new) => {
    part = part_that_stays(night, new_interruptions, key, was, now) else return true
    promises.has_cue(new, part)
  })

  tx.guard_rule(
    "an interruption takes only a firm cue's end, if the rest will do",
    keeps_firm_starts,
  )
}

// Returns what these interruptions have to leave of a firm cue that they run into.
fn part_that_stays(
  night: Night,
  interruptions: [Interruption],
  key: ShotKey,
  was: Shot?,
  now: Int,
) -> Cue? {
  shot = try was
  cue = try shot.cue
  airing = night.airing(Entry { station: key.0, id: key.1, shot }, cue)
  first = interruptions.filter(each => safety.runs_into(airing, each)).map(each => each.start).min()
  promises.part_that_stays(shot, try first, now)
}

// Whether the shot has got back an ending that one of these interruptions was to take, or enough of
// it to reach its minimum.
fn is_restored(
  night: Night,
  called_off: [Interruption],
  key: ShotKey,
  was: Shot?,
  new: Shot?,
  now: Int,
) -> Bool {
  was is some(shot)
    and new is some(after)
    and promises.report_that_serves(shot, after, now) is some(cue)
    and night.is_interrupted_by(
      called_off,
      Entry { station: key.0, id: key.1, shot },
      shot.as_booked(cue),
    )
}

// Every change plans and checks the whole night, so these keep it quick. Unlike the other rules, a
// caller can break them, and is then sent the message.
fn guard_quotas(before: State, after: State, night: Night, edit tx: Tx) {
  tx.guard_rule(
    "the setup is within its quotas",
    after.reporters.size() <= 50 and after.lines.size() <= 50 and after.stations.size() <= 100,
    message: "There can be at most 50 reporters, 50 lines and 100 stations.",
  )
  tx.guard_rule(
    "the night has at most 1,000 interruptions",
    night.interruptions.size <= 1_000 or after.interruptions.size() <= before.interruptions.size(),
    message: "There can be at most 1,000 interruptions that are to come or under a day old.",
  )

  station: Text = access.station_of(tx.user_id) else return
  count = night.count_requests(station)
  tx.guard_rule(
    "a station has at most 100 requests in the night",
    count <= 100 or count <= before.night(second_of(tx.now)).count_requests(station),
    message: "A station can have at most 100 requests that are to come or under a day old.",
  )
  tx.guard_rule(
    "a station stores at most 10,000 requests",
    after.shots.count_under(station) <= 10_000,
    message: "A station can make at most 10,000 requests in all.",
  )
}
