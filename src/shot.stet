// A live shot: what a station asked for, and the cue that it has been given.
import server/store
import ./times { Second }

pub type Length = Int where 1 <= it <= 3_600
pub type Format = exclusive | shared

// The seconds at which a report may start, including both ends.
pub data Range { earliest: Second, latest: Second } where earliest <= latest

pub fn Range.has(self, second: Int) -> Bool { @earliest <= second <= @latest }

// `spare_seconds` is how many of its `seconds` the station can do without.
pub data Ask {
  reporter: Text,
  range: Range,
  seconds: Length,
  format: Format,
  spare_seconds: Size = 0,
} where spare_seconds < seconds

pub fn Ask.min_seconds(self) -> Length { @seconds - @spare_seconds }

// The station is on air from `start` until just before `end`.
pub data Cue { line: Text, start: Second, end: Second, is_shared: Bool } where start < end

pub fn Cue.seconds(self) -> Int { @end - @start }

// Returns the part that's before this second, if there is any.
fn Cue.until(self, second: Second) -> Cue? {
  if @start < second { Cue { ..self, end: min(@end, second) } } else { none }
}

pub type Shot {
  pub readonly ask: Ask,
  pub readonly has_consented: Bool = false,
  pub readonly cue: Cue? = none,
  pub readonly is_canceled: Bool = false,
  // Whether the desk has ever taken its cue away.
  pub readonly was_displaced: Bool = false,
  // The reports that the desk cut short, each as far as it ran or is to run.
  pub readonly cuts: List<Cue> = [],
  // How long each of those was booked for, by its start.
  booked_lengths: Map<Second, Length> = Map(),
  // Whether its report was cut late enough to need no rebooking. The cuts alone can't tell, since a
  // station may lower its minimum after one.
  pub readonly is_served: Bool = false,
  // Who each cut report was with, by its start, if the request has been switched since.
  cut_reporters: Map<Second, Text> = Map(),
}
  claim if @cue is some(cue) {
    @ask.range.earliest <= cue.start <= @ask.range.latest
      and @ask.seconds - @ask.spare_seconds <= cue.end - cue.start <= @ask.seconds
  }
  claim if @cue is some(cue) and cue.is_shared { @ask.format is :shared or @has_consented }
  claim if @is_canceled or @is_served { @cue is none }
  // Nobody goes without a rebooking who had less than their minimum.
  claim if @is_served {
    any cut in @cuts { cut.end - cut.start >= @ask.seconds - @ask.spare_seconds }
  }

pub Shot is store.Row, Equal

pub fn Shot.new(take ask: Ask) -> Shot { Shot { ask } }

pub fn Shot.may_share(self) -> Bool { @ask.format is :shared or @has_consented }

// Who the station is on air with in its cue, or in one of its cut reports.
pub fn Shot.reporter_of(self, cue: Cue) -> Str {
  // A cue is with the reporter that the request names.
  claim if @cue == some(cue) { result == @ask.reporter }

  if @cue == cue { @ask.reporter } else { @cut_reporters.get(cue.start) else @ask.reporter }
}

pub fn Shot.would_take(self, cue: Cue) -> Bool {
  @ask.range.has(cue.start)
    and @ask.min_seconds() <= cue.seconds() <= @ask.seconds
    and (@may_share() or not cue.is_shared)
    and not @is_canceled
}

// Panics if the cue isn't one that the station asked for, so that a planner's bug saves nothing.
pub fn Shot.book(edit self, take cue: Cue) {
  require @would_take(cue), not @is_served

  @cue = cue
}

// Keeps the cue if it's within the new range.
pub fn Shot.set_range(edit self, range: Range) {
  if @cue is some(cue) and not range.has(cue.start) { @cue = none }
  @ask.range = range
}

// Keeps the cue if its length is still allowed. One that's too long ends sooner, unless it's
// shared.
pub fn Shot.set_length(edit self, seconds: Length, spare_seconds: Size) {
  require spare_seconds < seconds, not @is_served

  if @cue is some(cue) {
    if cue.seconds() < seconds - spare_seconds or (cue.seconds() > seconds and cue.is_shared) {
      @cue = none
    } else if cue.seconds() > seconds {
      @cue = Cue { ..cue, end: cue.start + seconds }
    }
  }

  @ask = Ask { ..@ask, seconds, spare_seconds }
}

// Gives up any cue. The cut reports stay with the reporters who gave them.
pub fn Shot.set_reporter(edit self, name: Str) {
  claim @cue is none and @ask.reporter == name
  claim @ask == Ask { ..old @ask, reporter: @ask.reporter }
  claim (@has_consented, @was_displaced) == old (@has_consented, @was_displaced)

  for cut in @cuts { _ = @cut_reporters.get_or_insert(cut.start, @ask.reporter) }
  @cue = none
  @ask.reporter = name
}

// Taking consent back takes the station out of a shared report.
pub fn Shot.set_consent(edit self, has_consented: Bool) {
  if @cue?.is_shared == true and @ask.format is :exclusive and not has_consented { @cue = none }
  @has_consented = has_consented
}

pub fn Shot.cancel(edit self) {
  @cue = none
  @is_canceled = true
}

// Gives way to an interruption from `start`, if `is_in_the_way` of any time on air. A report that
// has begun runs until then, and serves the station if that's its minimum. A firm cue ends then,
// if that leaves its minimum. Returns whether the shot lost its cue, or the end of it.
pub fn Shot.give_way(edit self, start: Second, now: Int, is_in_the_way: fn(Cue) -> Bool) -> Bool {
  var cuts = List<Cue>()
  for at, cut in @cuts {
    invariant if @is_served {
      cuts.any(kept => kept.seconds() >= @ask.min_seconds())
        or any i in at..@cuts.size { @cuts[i].seconds() >= @ask.min_seconds() }
    }

    if not is_in_the_way(cut) {
      cuts.push(cut)
      continue
    }

    if start - cut.start < @ask.min_seconds() { @is_served = false }
    if cut.until(start) is some(part) { cuts.push(part) }
  }

  @cuts = cuts
  cue = copy @cue else return false
  if not is_in_the_way(cue) { return false }

  @cue = none
  @was_displaced = true
  part = cue.until(start) else return true
  is_enough = part.seconds() >= @ask.min_seconds()
  if cue.start <= now {
    @cuts.push(part)
    @booked_lengths[part.start] = cue.seconds()
    _ = @cut_reporters.swap_remove(part.start)  // A start can recur, if the clock is put back.
    @is_served = is_enough
  } else if cue.start < now + times.notice and is_enough {
    @cue = part
  }

  true
}

// Returns a cut report as it was before the cut. One that was saved without its length is from when
// every report was whole.
pub fn Shot.as_booked(self, cut: Cue) -> Cue {
  Cue { ..cut, end: cut.start + (@booked_lengths.get(cut.start) else @ask.seconds) }
}

// Lets a cut report run for longer. At its booked length it's the cue again. Any rebooking goes if
// it reaches the station's minimum.
pub fn Shot.run_on(edit self, cut: Cue, take longer: Cue) {
  require longer.seconds() >= cut.seconds()

  at = @cuts.find(cut) else panic("that report wasn't cut")
  if longer.end < @as_booked(cut).end {
    if longer.seconds() >= @ask.min_seconds() {
      @cue = none
      @is_served = true
    }

    @cuts[at] = longer
  } else {
    _ = @cuts.remove(at)
    _ = @booked_lengths.swap_remove(cut.start)
    @is_served = false
    @book(longer)
  }
}

pub spec fn Shot.airs(self, cue: Cue) -> Bool { @cue == some(cue) or @cuts.has(cue) }

// Every time that the station was on air for this shot, or is to be.
pub fn Shot.times_on_air(self) -> List<Cue> {
  claim every cue: Cue { result.has(cue) == @airs(cue) }

  if @cue is some(cue) { @cuts + [cue] } else { @cuts }
}

// The last second at which this shot went on air, or still may. It's none if there's neither.
pub fn Shot.last_start(self) -> Int? {
  claim every cue: Cue {
    if @airs(cue) { result is some(last) and cue.start <= last }
  }

  last_cut: Int? = @cuts.max_by(cut => cut.start)?.start
  if @is_canceled or @is_served { return last_cut }
  max(@cue?.start else @ask.range.latest, last_cut else 0)
}

// Returns the report that's on air and is going to be cut short, if there is one.
pub fn Shot.cut_on_air(self, now: Int) -> Cue? {
  @cuts.first_where(cut => cut.start <= now < cut.end)
}

// This can be so while its first report is still on air, as can `is_waiting`.
pub fn Shot.is_unbooked(self) -> Bool { @cue is none and not @is_canceled and not @is_served }

pub fn Shot.is_waiting(self, now: Int) -> Bool {
  @is_unbooked() and @ask.range.latest >= now + times.notice
}

pub type Status = waiting | missed | booked | on_air | aired | canceled

pub fn Shot.status(self, now: Int) -> Status {
  // While its station is on air, a request says so, and at no other time.
  claim (result is :on_air)
    == (not @is_canceled and any cue: Cue { @airs(cue) and cue.start <= now < cue.end })

  match @cue {
    none if @is_canceled => :canceled
    _ if @cut_on_air(now) is not none => :on_air
    none if @is_served => :aired
    none => if @is_waiting(now) { :waiting } else { :missed }
    some(cue) => if now < cue.start { :booked } else if now < cue.end { :on_air } else { :aired }
  }
}
