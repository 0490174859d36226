// Plays random nights on which at most six requests want Maya, or there are six in all, and
// compares the planner's work with a model that tries every second and every line for each of them.
import random
import ./effort { Limits }
import ./interruption { Interruption, Scope }
import ./layouts {
  check_all_are_whole_if_they_can_be, check_gets_first_step_that_works, check_handfuls_are_served,
  check_is_served, check_is_served_among_all, check_nobody_gave_up_too_much,
}
import ./model { Appearance, appearances, can_add }
import ./night { Entry, Night }
import ./nights { ask, cancel, interrupt, night_with_lines, starts }
import ./planner
import ./resources { Line, Reporter }
import ./shot { Ask, Cue, Range, Shot }
import ./timeline { Span }

fn draw_night(edit rng: random.Rng, maya: Reporter, longest_line_switch: Int) -> Night {
  var night = Night { reporters: Map.of_pairs([("maya", maya), ("omar", maya)]), lines: Map() }
  for n in 0..=rng.below(3) {
    night.lines["line-{n}"] = Line { switch_seconds: rng.below(longest_line_switch + 1) }
  }

  night
}

fn draw_range(edit rng: random.Rng) -> Range {
  earliest = 40 + rng.below(14)
  Range { earliest, latest: earliest + rng.below(10) }
}

// Adds a request as its route would, and returns where it is.
fn add(edit night: Night, edit rng: random.Rng, reporter: Str, range: Range, now: Int) -> Size {
  shot = Shot(Ask {
    reporter,
    range,
    seconds: if rng.below(3) == 0 { 2 + rng.below(4) } else { 3 },
    format: if reporter == "omar" or rng.below(3) == 0 { :exclusive } else { :shared },
  })

  add_shot(edit night, "s{rng.below(8)}", shot, now)
}

fn add_shot(
  edit night: Night,
  station: Str,
  shot: Shot,
  now: Int,
  limits: Limits = Limits {},
) -> Size {
  at = night.entries.size
  before = copy night.entries
  night.entries.push(Entry { station, id: "{at}", shot })
  planner.replan(edit night, now, entry => entry.id == "{at}", limits)
  expect night.is_safe()
  expect night.entries[at].shot.cue is not none or night.entries[..at] == before[..]

  // Nobody is left with a new time or line who could have the old one back.
  for n, was in before {
    if was.shot.cue is some(cue)
        and not cue.is_shared
        and night.entries[n].shot.cue is some(new)
        and not new.is_shared
        and (new.start, new.line) != (cue.start, cue.line) {
      at_old_time = Cue { ..cue, end: cue.start + new.seconds() }
      appearance = Appearance {
        station: was.station,
        reporter: was.shot.ask.reporter,
        cue: at_old_time,
      }

      expect not can_add(night, appearances(night, except: n), appearance)
    }
  }

  at
}

// Cancels a request, gives it a new range, turns its consent, or interrupts.
fn disturb(edit night: Night, edit rng: random.Rng, now: Int) {
  kind = rng.below(5)
  if kind < 3 {
    edit shot = night.entries[rng.below(night.entries.size)].shot
    if shot.is_canceled or shot.ask.reporter != "maya" { return }
    match kind {
      0 => shot.cancel()
      1 => shot.set_range(draw_range(edit rng))
      else => shot.set_consent(not shot.has_consented)
    }
  } else {
    start = 40 + rng.below(20)
    scope: Scope = if kind == 3 { :everyone } else { :only([], ["line-0"]) }
    interruption = Interruption { reason: "a result", start, end: start + 1 + rng.below(3), scope }
    night.interruptions.push(interruption)
    _ = night.displace(interruption, now)
  }

  planner.replan(edit night, now, _ => true)
  expect night.is_safe()
}

fn check_all_are_served(night: Night, now: Int) {
  for at in 0..night.entries.size { check_is_served(night, at, now) }
}

fn play_with_changes(edit rng: random.Rng) {
  var now = 0
  var night = draw_night(edit rng, Reporter { switch_seconds: rng.below(3) }, 1 + 6 * rng.below(2))
  for _ in 0..6 {
    now += rng.below(5)
    if rng.below(2) == 0 {
      earliest = 40 + rng.below(25)
      range = Range { earliest, latest: earliest + rng.below(2) * rng.below(25) }
      _ = add(edit night, edit rng, "omar", range, now)
      check_all_are_served(night, now)
    }

    range = draw_range(edit rng)
    _ = add(edit night, edit rng, "maya", range, now)
    check_all_are_served(night, now)
    if rng.below(2) == 0 { continue }

    disturb(edit night, edit rng, now)
    check_all_are_served(night, now)
  }
}

fn play_with_short_stretches(edit rng: random.Rng) {
  maya = Reporter {
    switch_seconds: 1,
    stretch_seconds: 5 + rng.below(10),
    rest_seconds: 2 + rng.below(4),
  }

  var night = draw_night(edit rng, maya, 1)
  for _ in 0..6 {
    range = Range { earliest: 45 + rng.below(8), latest: 52 + rng.below(10) }
    new = add(edit night, edit rng, "maya", range, 0)
    check_is_served(night, new, 0, may_hold_back: false)
  }
}

// Books a row of reports, and then widens their ranges, so that few are at their earliest start.
fn draw_row(edit rng: random.Rng) -> Night {
  maya = Reporter {
    switch_seconds: 0,
    stretch_seconds: 8 + rng.below(8),
    rest_seconds: 2 + rng.below(4),
  }

  var night = draw_night(edit rng, maya, 0), start = 50
  for n in 0..6 {
    seconds = 1 + rng.below(7)
    ask(edit night, "s{n}", start, start, seconds: seconds)
    range = Range { earliest: start - rng.below(6), latest: start + rng.below(4) }
    night.entries[n].shot.set_range(range)
    start += seconds + rng.below(2) * maya.rest_seconds
  }

  planner.replan(edit night, 0, _ => true)
  night
}

test "among a handful, nobody waits if any layout has room, or shares if moving is enough" {
  set_time_limit(120s)
  var rng = random.new(each(0..20))
  for _ in 0..100 { play_with_changes(edit rng) }
}

test "where rest is due, that holds for every layout that holds no report back" {
  set_time_limit(120s)
  var rng = random.new(each(0..10))
  for _ in 0..50 { play_with_short_stretches(edit rng) }
}

test "and for every such layout of a request's competitors, whichever others could move too" {
  set_time_limit(120s)
  var rng = random.new(each(0..10))
  for _ in 0..100 {
    before = draw_row(edit rng)
    for earliest in 55..80 {
      var night = copy before
      ask(edit night, "new", earliest, earliest + rng.below(5), seconds: 1 + rng.below(3))
      check_handfuls_are_served(before, night, 0)
    }
  }
}

fn add_for_anyone(edit night: Night, edit rng: random.Rng, spread: Int, now: Int) -> Size {
  earliest = 40 + rng.below(spread)
  shot = Shot(Ask {
    reporter: ["maya", "maya", "omar", "tess"][rng.below(4)],
    range: Range { earliest, latest: earliest + rng.below(8) },
    seconds: if rng.below(2) == 0 { 2 + rng.below(5) } else { 4 },
    format: if rng.below(3) == 0 { :exclusive } else { :shared },
  })

  // The wide search finds most of these layouts too, and would hide a miss.
  limits = Limits { wide_searches: rng.below(4) / 3 }
  add_shot(edit night, "s{rng.below(6)}", shot, now, limits)
}

test "among six, nobody waits or shares while there's room, whichever reporters they want" {
  set_time_limit(120s)
  var rng = random.new(each(0..20))
  for _ in 0..100 {
    var night = draw_night(edit rng, Reporter { switch_seconds: rng.below(4) }, 4), now = 0
    night.reporters["tess"] = Reporter { switch_seconds: rng.below(4) }
    for _ in 0..6 {
      now += rng.below(5)
      _ = add_for_anyone(edit night, edit rng, 18 / night.lines.size, now)
      if rng.below(3) == 0 { disturb(edit night, edit rng, now) }
      for at in 0..night.entries.size { check_is_served_among_all(night, at, now) }
    }
  }
}

test "or, where rest is due, while there's room that holds no report back" {
  set_time_limit(120s)
  var rng = random.new(each(0..10))
  for _ in 0..100 {
    needs = Reporter {
      switch_seconds: rng.below(2),
      stretch_seconds: 6 + rng.below(8),
      rest_seconds: 3 + rng.below(10),
    }

    var night = draw_night(edit rng, needs, 1)
    night.reporters["tess"] = needs
    spread = 10 + rng.below(40)
    for _ in 0..6 {
      new = add_for_anyone(edit night, edit rng, spread, 0)
      check_is_served_among_all(night, new, 0, may_hold_back: false)
    }
  }
}

fn draw_flexible_shot(edit rng: random.Rng, spread: Int) -> Shot {
  (earliest, seconds) = (40 + rng.below(spread), 2 + rng.below(8))
  Shot(Ask {
    reporter: ["maya", "maya", "maya", "omar"][rng.below(4)],
    range: Range { earliest, latest: earliest + rng.below(8) },
    seconds,
    format: if rng.below(3) == 0 { :exclusive } else { :shared },
    spare_seconds: rng.below(seconds),
  })
}

// Cancels a request or sets its length, as the routes would.
fn free_some_time(edit night: Night, edit rng: random.Rng) {
  edit shot = night.entries[rng.below(night.entries.size)].shot
  if shot.is_canceled { return }

  seconds = 2 + rng.below(8)
  if rng.below(2) == 0 { shot.cancel() } else { shot.set_length(seconds, rng.below(seconds)) }
  before = copy night
  planner.replan(edit night, 0, _ => true)
  expect night.is_safe()
  check_all_are_whole_if_they_can_be(before, night, 0)
}

test "among six, a request gets the first step that works, and nobody waits or is short needlessly" {
  set_time_limit(120s)
  var rng = random.new(each(0..20))
  for _ in 0..50 {
    var night = draw_night(edit rng, Reporter { switch_seconds: rng.below(3) }, 2)
    for _ in 0..8 {
      if night.entries.count(entry => not entry.shot.is_canceled) < 6 {
        (station, shot) = ("s{rng.below(6)}", draw_flexible_shot(edit rng, 18 / night.lines.size))
        before = Night { ..night, entries: night.entries + [Entry { station, id: "new", shot }] }
        new = add_shot(edit night, station, shot, 0, Limits { wide_searches: rng.below(2) })
        check_gets_first_step_that_works(before, night, new, 0)
      }

      match rng.below(6) {
        0 => disturb(edit night, edit rng, 0)
        1 | 2 => free_some_time(edit night, edit rng)
        else => {}
      }

      for at in 0..night.entries.size { check_is_served_among_all(night, at, 0) }
    }
  }
}

// An interruption holds some requests back, so that calling it off books several in one call.
test "among six, nobody who is shortened gives up a second that wasn't needed" {
  set_time_limit(120s)
  var rng = random.new(each(0..20))
  for _ in 0..500 {
    var night = draw_night(edit rng, Reporter { switch_seconds: rng.below(3) }, 2)
    if rng.below(2) == 0 { interrupt(edit night, 40, 80, :only(["omar"], [])) }
    for _ in 0..6 {
      asked = draw_flexible_shot(edit rng, 18 / night.lines.size).ask
      shot = Shot(Ask { ..asked, reporter: ["maya", "omar"][rng.below(2)] })
      station = "s{rng.below(6)}"
      before = Night { ..night, entries: night.entries + [Entry { station, id: "new", shot }] }
      _ = add_shot(edit night, station, shot, 0, Limits { wide_searches: rng.below(2) })
      check_nobody_gave_up_too_much(before, night, 0)
    }

    night.interruptions.clear()
    before = copy night
    planner.replan(edit night, 0, _ => true)
    check_nobody_gave_up_too_much(before, night, 0)
  }
}

// They fit only in the order C, B, A, starting 0, 70 and 130 seconds after `from`.
fn ask_a_b_and_c(edit night: Night, from: Int, a_latest: Int = 150) {
  ask(edit night, "a", from + 120, from + a_latest)
  ask(edit night, "b", from + 60, from + 90, seconds: 50)
  ask(edit night, "c", from, from + 120)
}

fn night_with_no_rest() -> Night {
  var night = night_with_lines(1)
  night.reporters["maya"] = Reporter { switch_seconds: 10, rest_seconds: 0 }
  night
}

test "requests that could use a handful's time, but are booked at other times, don't count" {
  var night = night_with_no_rest()
  for n in 0..30 { ask(edit night, "s{n}", 100, 9_000) }
  before = starts(night)
  ask_a_b_and_c(edit night, 5_000)
  expect starts(night) == "{before} 5130 5070 5000"
}

test "nor do those who compete only with a rival's wide range" {
  var night = night_with_no_rest()
  for n in 0..30 { ask(edit night, "s{n}", 300 + 70 * n, 300 + 70 * n) }
  before = starts(night)
  ask_a_b_and_c(edit night, 100, a_latest: 2_000)
  expect starts(night) == "{before} 230 170 100"
}

test "a handful is served after a crowd at another time has used up the wide searches" {
  var night = night_with_lines(1)
  night.interruptions.push(Interruption {
    reason: "a speech",
    start: 5_000,
    end: 6_000,
    scope: :everyone,
  })

  ask(edit night, "first", 100, 100)
  shot = Shot(night.entries[0].shot.ask)
  for n in 0..600 {
    night.entries.push(Entry { station: "s{n}", id: "000000-{n}", shot })
  }

  ask_a_b_and_c(edit night, 5_000)
  night.interruptions.clear()
  planner.replan(edit night, 0, _ => true)
  expect starts(night).ends_with("- 5130 5070 5000")
}

test "a request that's far from a cancel is booked, if that frees its rivals to move" {
  var night = night_with_no_rest()
  ask(edit night, "far", 2_000, 2_000)
  ask(edit night, "long", 100, 300, seconds: 1_200)
  ask(edit night, "middle", 1_310, 1_500, seconds: 680)
  ask(edit night, "near", 100, 100)
  expect starts(night) == "2000 100 1310 -"

  night.entries[0].shot.cancel()
  planner.replan(edit night, 0, _ => false, freed: Span { start: 2_000, end: 2_060 })
  expect starts(night) == "- 170 1380 100"
}

// The wide search finds some of these layouts too. Marking only the rival "a" as affected keeps it
// out.
fn ask_without_wide_search(edit night: Night, earliest: Int, latest: Int) {
  shot = Shot(Ask {
    reporter: "maya",
    range: Range { earliest, latest },
    seconds: 60,
    format: :exclusive,
  })

  night.entries.push(Entry { station: "last", id: "last", shot })
  planner.replan(edit night, 0, entry => entry.station == "a")
  expect night.is_safe()
}

test "a request that competes is moved, even if five other cues are nearer" {
  var night = night_with_no_rest()
  for start in [67, 78, 89] { ask(edit night, "s{start}", start, start, seconds: 1) }
  ask(edit night, "a", 220, 250, seconds: 90)
  ask(edit night, "b", 60, 190, seconds: 50)
  ask(edit night, "f", 280, 330)
  ask_without_wide_search(edit night, 100, 220)
  expect starts(night) == "67 78 89 230 100 330 160"
}

test "a rival that doesn't have to move keeps its start and its line" {
  var night = night_with_lines(2)
  ask(edit night, "other", 300, 300, reporter: "omar")
  ask(edit night, "kept", 300, 300)
  cancel(edit night, 0)
  cue = copy night.entries[1].shot.cue
  ask_a_b_and_c(edit night, 100)
  expect starts(night) == "- 300 230 170 100" and night.entries[1].shot.cue == cue
}

test "a rival changes to a slow line that's only free for a while, to leave the other one" {
  var night = night_with_lines(0)
  for name in ["line-1", "line-2"] { night.lines[name] = Line { switch_seconds: 100 } }
  ask(edit night, "a", 100, 100)
  if each(true, false) {
    interrupt(edit night, 200, 900, :only([], ["line-2"]))
  } else {
    ask(edit night, "blocker", 280, 280)
    ask(edit night, "other", 280, 280, reporter: "omar")
    cancel(edit night, 1)
  }

  ask_without_wide_search(edit night, 170, 170)
  expect night.entries[0].shot.cue?.line == "line-2" and starts(night).ends_with("170")
}

test "six requests use six slow lines, in the one way that fits" {
  var night = night_with_lines(0)
  for n in 0..6 { night.lines["line-{n}"] = Line { switch_seconds: 600 } }
  for n in 1..6 {
    interrupt(edit night, 510 - 70 * n, 9_000, :only([], ["line-{n}"]))
  }

  for n in 0..5 { ask(edit night, "a", 100 + 70 * n, 100 + 70 * n) }
  ask_without_wide_search(edit night, 450, 450)
  expect night.entries.map(entry => entry.shot.cue?.line else "-").join(" ")
    == "line-5 line-4 line-3 line-2 line-1 line-0"
}

fn add_waiting(
  edit night: Night,
  earliest: Int,
  latest: Int,
  seconds: Int = 60,
  reporter: Str = "maya",
) {
  shot = Shot(Ask { reporter, range: Range { earliest, latest }, seconds, format: :exclusive })
  id = night.entries.size.zero_pad(6)
  night.entries.push(Entry { station: "s{id}", id, shot })
}

// Each handful has five booked, and a sixth that would fit if Maya needed no rest. A search sees
// that only when it has placed five, so every order of up to four is a dead end: 1 + 6 + 30 +
// 120 + 360.
fn night_short_of_rest(handfuls: Int) -> Night {
  var night = night_with_lines(0)
  night.lines["line-1"] = Line { switch_seconds: 0 }
  night.reporters["maya"] = Reporter { switch_seconds: 0, stretch_seconds: 320, rest_seconds: 50 }
  for n in 0..6 * handfuls {
    add_waiting(edit night, 100 + n / 6 * 2_000, 440 + n / 6 * 2_000)
  }

  planner.replan(edit night, 0, _ => false)
  night
}

fn moves_for(edit searches: Searches, edit board: Board, want: Want) -> Bool {
  searches.make_room(edit board, Goal { want, seconds: want.seconds, means: :moving }) is not none
}

// Returns how many dead ends it takes to search for everyone who waits.
fn count_dead_ends(night: Night) -> Int {
  var board = Board(night, 0, Limits {})
  var searches = Searches(board, night.entries.map(_ => true))
  for want in copy board.wants {
    if board.slot_of(want) is none { expect not moves_for(edit searches, edit board, want) }
  }

  searches.dead_ends
}

test "a call backs out of 50,000 dead ends, and then each search stops at its first" {
  set_time_limit(120s)
  expect count_dead_ends(night_short_of_rest(96)) == 96 * 517

  // The 97th search is stopped partway, and three more follow.
  expect count_dead_ends(night_short_of_rest(100)) == 50_001 + 3
}

// Returns whether the last request gets a cue, once the call has met this many dead ends.
fn is_booked_after(dead_ends: Int, night: Night) -> Bool {
  var board = Board(night, 0, Limits {})
  var searches = Searches { ..Searches(board, night.entries.map(_ => true)), dead_ends }
  wants = copy board.wants
  before = wants.map(want => board.cue_of(want))
  is_booked = moves_for(edit searches, edit board, wants.last() else panic("nobody asked"))
  expect is_booked or wants.map(want => board.cue_of(want)) == before
  is_booked
}

test "past the limit, a handful is still served unless its search meets a dead end" {
  var easy = night_with_no_rest()
  ask(edit easy, "a", 220, 250)
  ask(edit easy, "b", 160, 190, seconds: 50)
  add_waiting(edit easy, 100, 220)
  expect is_booked_after(50_000, easy)

  // The first line that's tried for "a" leaves none for the last request.
  var hard = night_with_lines(0)
  for n in 0..3 { hard.lines["line-{n}"] = Line { switch_seconds: 600 } }
  for n in 1..3 {
    interrupt(edit hard, 300 - 70 * n, 9_000, :only([], ["line-{n}"]))
  }

  for n in 0..2 { ask(edit hard, "a", 100 + 70 * n, 100 + 70 * n) }
  add_waiting(edit hard, 240, 240)
  expect is_booked_after(49_990, hard) and not is_booked_after(50_000, hard)
}

// In each cluster Omar goes first, and then five want Maya, who has to rest after four.
fn search_clusters_short_of_rest(handfuls: Int, limit: Int) -> Searches {
  var night = night_with_lines(0)
  night.lines["line-1"] = Line { switch_seconds: 0 }
  night.reporters["maya"] = Reporter { switch_seconds: 0, stretch_seconds: 260, rest_seconds: 200 }
  for n in 0..handfuls {
    add_waiting(edit night, 41 + 2_000 * n, 41 + 2_000 * n, reporter: "omar")
    for _ in 0..5 { add_waiting(edit night, 100 + 2_000 * n, 400 + 2_000 * n) }
  }

  planner.replan(edit night, 0, _ => false)
  var board = Board(night, 0, Limits { dead_ends: limit })
  var searches = Searches(board, night.entries.map(_ => true))
  for want in copy board.wants {
    if board.slot_of(want) is none { expect not moves_for(edit searches, edit board, want) }
  }

  searches
}

test "searches in clusters have the same limit, and use up none of one reporter's dead ends" {
  // After Omar, every order of up to three is a dead end. At a limit of 100, the second search is
  // stopped partway, and two more follow.
  (limit, expected) = each((1_000, 4 * (1 + 1 + 5 + 20 + 60)), (100, 101 + 2))
  searches = search_clusters_short_of_rest(4, limit)
  expect (searches.dead_ends, searches.cluster_dead_ends) == (4 * (1 + 5), expected)
}

test "a cluster that's only short of lines meets no dead end" {
  var night = night_with_lines(0)
  for n in 0..6 {
    night.lines["line-{n}"] = Line { switch_seconds: n }
    night.reporters["reporter-{n}"] = Reporter {}
  }

  // The longest report fits only the line that's taken last, and so on down.
  for n in 0..6 {
    interrupt(edit night, 160 - 10 * n, 9_000, :only([], ["line-{n}"]))
  }

  for n in 1..=6 {
    add_waiting(edit night, 100, 100, 10 * n, "reporter-{n - 1}")
  }

  planner.replan(edit night, 0, _ => true, Limits { wide_searches: 0, dead_ends: 0 })
  expect night.entries.map(entry => entry.shot.cue?.line else "-").join(" ")
    == "line-5 line-4 line-3 line-2 line-1 line-0"
}
