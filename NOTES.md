# Notes

## Open question
- Should a request read `displaced` when its firm cue has lost only its end? For now it does, as it
  would have if the interruption had come a little sooner or later. So it goes ahead in the queue if
  it then takes a new range.

## What must always hold
1. My report starts at a second within my range. Shared or not, it's never longer than I asked, or
   shorter than my minimum unless the desk cuts it on air.
2. If I asked for my own conversation, I'm never merged unless my station has consented.
3. No reporter, line or station has two different reports at once.
4. Reporters and lines get their time to switch, and reporters get their rest.
5. Nobody is on air with a reporter or a line that the desk has taken.
6. Once I'm booked, only I or the desk's interruption can take that away, or move it at the last
   moment. A rebooking also goes if the report that it was to replace gets its ending back, or
   enough of it to reach my minimum.
7. If I keep following my feed, I learn of every change to my cue, or am told to start again, even
   after a restore. No other station sees my requests, or learns of them from its revisions.
8. Among a handful of requests that could be in each other's way, whichever reporters they want,
   mine isn't left waiting when any allowed lengths fit it in, or merged when there's time for each
   alone at no cost in seconds. Nor is it left short when moving others would give all who are
   booked their whole length. README.md says where that stops.
9. Making room never takes away a booking, or moves a firm cue. If there's no room, nobody's cue
   changes.
10. The desk's interruption goes through on any night within the quotas. On the heaviest, this wins
    over rules 8, 14, 18 and 19, but an ordinary night never reaches the limit on work.
11. While my station is on air, my request says so.
12. Giving a report its ending back never takes away another request's booking, moves its firm cue,
    or costs a reporter or a line their switch or rest.
13. Once my cue is firm, only the desk's interruption changes its length.
14. I'm not left short when there's free time for more, or waiting when a shorter report would fit,
    within README.md's limits.
15. After I switch to another reporter, any cue that I have is with the one that I named.
16. Switching to another reporter doesn't cost me my place in the queue.
17. An interruption that leaves my firm cue its start and my minimum doesn't take that cue away.
18. In a cluster of at most six, I'm not shortened for another request by a second more than it
    needs, within README.md's limits on a handful.
19. No call books someone behind me in the queue for just what I'm waiting for, while my station
    could take that cue. Nobody who is already booked loses their booking for this.

## Other rules
- A range is the earliest and the latest start, both included. A report may end after it.
- A report has one length. Requests can merge if they're for the same reporter, allow a common
  length, and their ranges have a second in common.
- A displaced station is never rebooked outside its range, or in a booked station's place. It waits,
  and its producer can widen the range or consent to share.
- A cue is given at least 30 seconds ahead. In its last 30 seconds it's firm: nobody can join it,
  and only its own station or the desk can change it. A request with no cue is `missed` once it's
  too late to give one.
- Until its cue is firm, a request that may share can be merged after it was booked alone. A shared
  report is split again if free time appears, or if moving a handful of others makes that time.
  Exclusive requests get it first. A split never costs a station seconds.
- Freed time goes first to those who wait, then to those who are short, then to splitting, in the
  call that frees it. That includes time that's freed by moving a cut. A report that grows keeps its
  start if that gives it as much.
- Of those who wait, displaced stations go first, by the end of their range, and then the rest in
  the order that they asked. A request stays `displaced` for good, even with a new range.
- Two requests are for just the same if they have the same reporter, range and lengths, and both or
  neither may share. Room that's made for one goes to the other if that's ahead of it, even at the
  same station. So a call can move others and book one who waited, while its own request waits.
- A request can be changed or canceled until its report starts, and a missed one can get a new
  range. A range that leaves out the cue gives it up, and so does withdrawing consent while sharing.
- A new length is refused while the cue is firm, and keeps the request's place in the queue. The cue
  stays if its length is still allowed, and just ends sooner if it's too long and isn't shared.
  Otherwise the request gives it up, and is booked afresh.
- A switch to another reporter is refused when a new length would be, by the new reporter's stretch.
  That's so even for the reporter that the request already has, which otherwise changes nothing. An
  unknown reporter gets 400 ahead of any of those refusals.
- A switch gives up the cue, and the request is booked afresh. The rest of it stays as it was,
  including its consent, and a missed one stays missed until it gets a new range.
- A report that was cut before a switch stays with the reporter who gave it, in the rundown and for
  their time to switch and rest. The station's `cut_short` doesn't say who that was.
- `too_long` goes by `seconds`, whatever the minimum. A `min_seconds` that's left out or null is
  `seconds`, also in a new length.
- Two requests of one station are never merged. A station needs no time to switch.
- A range is rounded inward to whole seconds.
- An interruption starts at once, with no time to switch, and never in the past. What it took needs
  its usual time to switch back. For a reporter, it counts as rest.
- A firm cue that hasn't begun keeps its start and line, and ends when the interruption starts, for
  each station whose minimum that reaches. It's then booked short and still firm, so calling the
  interruption off doesn't lengthen it. Any other station in it is displaced.
- A report that's on air runs until the interruption starts, is listed in `cut_short`, and is
  rebooked as any displaced request is. Until it's cut, the request reads `on_air` and can't be
  changed or canceled. Its `cue` is the rebooking, and with none it's among the rundown's
  `unbooked`. A report that's merely booked short isn't `cut_short`.
- A station whose report is cut after at least its minimum has been served. It has no `cue`, isn't
  rebooked or `unbooked`, and reads `aired` from the cut. That's judged for each station, and again
  whenever the cut moves, but not when a minimum is lowered afterward.
- An interruption's `displaced` are those whose `cue` it took or shortened. That leaves out a
  station whose cut it only moves, even one that's then no longer served.
- Calling an interruption off before it starts gives a report that's on air its ending back, for all
  of its stations, ahead of anyone who waits. Each has its cue again, at the length that it was
  booked for and no more, and the entry leaves `cut_short`. Their rebookings go, even firm ones, and
  any other station in one keeps a cue. If another interruption still takes the report, it runs
  until that one, and only the stations that this serves lose their rebookings.
- If the rules don't allow the whole of that longer run, with every other cue where it is, the
  report stays cut as it is. It's tried again only if another interruption over it is called off.
- Ending an interruption that has begun books those who wait, but doesn't move rebooked cues back or
  restore a report that was cut. That's so from its first second.
- Stations aren't told an interruption's reason, or who shares their report.
- The feed reports what was saved. A status that changes only because time passes, such as `on_air`
  or `missed`, makes no new revision. A number that the revisions skipped gets `unknown_revision`.
- New times for a reporter or a line are refused if the reports from a day ago onward don't allow
  them. Reporters, lines and stations can't be removed: interrupt the first two, and replace a
  station's key. The desk can't cancel for a station.
- Changes take turns. An interruption waits up to ten minutes for its turn, and any other call gets
  503 after 30 seconds.
- Time is the machine's clock, so keep it synchronized. If it's put back by over a minute, a report
  that had aired can be `booked` again, and moved. A cut one stays where it is.
- A name is 1 to 40 lower-case letters, digits or hyphens. A report lasts at most an hour, a switch
  10 minutes, a rest 2 hours, a stretch 4 hours and an interruption a year. Times may be up to a
  year ahead. An interruption's reason is 1 to 200 bytes.
- There can be 50 reporters, 50 lines and 100 stations. Counting what's to come or under a day old,
  there can be 1,000 interruptions, and 100 requests of each station. A station can make 10,000
  requests in all, including those it cancels.
