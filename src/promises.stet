// What one change may do to one request. `State.rules` asks these of every request that it saves.
// They share no code with the planner, so that one slip can't be in both.
import ./shot { Cue }
import ./times

// Whether a station that was told `promised` has nothing new to prepare for.
pub fn is_as_promised(promised: Cue, cue: Cue) -> Bool {
  cue.start == promised.start
    and cue.end == promised.end
    and cue.line == promised.line
    and (promised.is_shared or not cue.is_shared)
}

// Joining a report gives a station a new cue, so this also keeps everyone out of one that's firm.
pub fn has_notice(promised: Cue?, given: Cue?, now: Int) -> Bool {
  cue = given else return true
  cue.start >= now + times.notice or (promised is some(before) and is_as_promised(before, cue))
}
