// What callers are sent. These have types of their own, so that a field that's added to a stored
// row isn't sent by accident.
import json { Json }
import time { Timestamp }
import ./shot { Cue, Format, Shot, Status }
import ./state { ShotKey }
import ./times { timestamp }

pub data CueView { start: Timestamp, end: Timestamp, line: Text, shared: Bool }

pub data ShotView {
  id: Text,
  reporter: Text,
  earliest_start: Timestamp,
  latest_start: Timestamp,
  seconds: Int,
  min_seconds: Int,
  format: Format,
  consented: Bool,
  status: Status,
  cue: CueView?,
  displaced: Bool,
  cut_short: List<CueView>,
}

pub ShotView is Json { writes_null = true }

fn of_cue(cue: Cue) -> CueView {
  CueView {
    start: timestamp(cue.start),
    end: timestamp(cue.end),
    line: cue.line,
    shared: cue.is_shared,
  }
}

pub fn of_shot(id: Str, shot: Shot, now: Int) -> ShotView {
  ShotView {
    id,
    reporter: shot.ask.reporter,
    earliest_start: timestamp(shot.ask.range.earliest),
    latest_start: timestamp(shot.ask.range.latest),
    seconds: shot.ask.seconds,
    min_seconds: shot.ask.min_seconds(),
    format: shot.ask.format,
    consented: shot.has_consented,
    status: shot.status(now),
    cue: shot.cue.map(cue => of_cue(cue)),
    displaced: shot.was_displaced,
    cut_short: shot.cuts.map(cut => of_cue(cut)),
  }
}

// For the desk, which sees every station's requests.
pub data StationShotView { station: Text, request: ShotView }
pub StationShotView is Json

pub fn of_station_shot(key: ShotKey, shot: Shot, now: Int) -> StationShotView {
  StationShotView { station: key.0, request: of_shot(key.1, shot, now) }
}
