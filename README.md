# Election Night Live Shots

An HTTP service that books reporters' live appearances for many stations. Each request gets a report
of its own while there's time, and compatible ones are merged into a shared report when there isn't.
When the desk interrupts, the displaced stations are rebooked and told their new cues.

## Running it

    stet build
    DESK_TOKENS=dana:a-long-random-token tmp/main

`DESK_TOKENS` has the desk's `name:token` pairs, separated by commas. The server listens on `HOST`
and `PORT` (127.0.0.1:8080), and keeps its data in the folder `DATA` (data). In another shell, with
curl, Python and GNU date:

    call() { curl -s -H "Authorization: Bearer $1" -X "$2" "127.0.0.1:8080$3" ${4:+--json "$4"}; echo; }
    desk=a-long-random-token

    call $desk PUT /reporters/maya '{"switch_seconds": 15, "stretch_seconds": 1200, "rest_seconds": 180}'
    call $desk PUT /lines/sat-1 '{"switch_seconds": 10}'

    # Two stations each want a minute with Maya, starting two to six minutes from now.
    from=$(date -u -d '+2 min' +%FT%TZ) to=$(date -u -d '+6 min' +%FT%TZ)
    for name in wxyz kabc; do
      key=$(call $desk POST /stations "{\"name\": \"$name\"}" | python3 -c 'import json; print(json.loads(input())["key"])')
      call $key POST /requests "{\"reporter\": \"maya\", \"earliest_start\": \"$from\",
        \"latest_start\": \"$to\", \"seconds\": 60, \"format\": \"shared\"}"
    done
    seen=$(call $key GET /requests | python3 -c 'import json; print(json.loads(input())["revision"])')

    # Each got a report of its own. After a five-minute speech, there's only time for a shared one.
    call $desk POST /interruptions '{"reason": "Concession speech", "seconds": 300}'
    call $key GET "/requests?after=$seen&wait=25"
    call $desk GET /rundown

Behind a proxy, set `STET_BEHIND_PROXY` and have the proxy send `X-Forwarded-For`. If all callers
seem to have one address, thousands of waiting feeds can delay the desk's interruption, or get it
refused with 503.

## Routes

Bodies are JSON, and times are RFC 3339. A refusal has an `error` code and a `message`. A write that
repeats an `Idempotency-Key` header isn't done twice.

| A station's producers | |
|-|-|
| `POST /requests` | Asks for a `reporter`, for `seconds`, starting from `earliest_start` to `latest_start`. `format` is `exclusive` or `shared`. `min_seconds` is the least that will do, and is `seconds` unless it's given |
| `GET /requests/ID` | Its `status`, which is `waiting`, `booked`, `on_air`, `aired`, `missed` or `canceled`, and its `cue`, with `start`, `end`, `line` and `shared`. A report that the desk cuts is in `cut_short`, and `on_air` until then. If it ran for `min_seconds`, it's then `aired`, and isn't rebooked |
| `GET /requests?after=N&wait=25` | The requests that changed since revision N, waiting up to that many seconds for one. Pass the reply's `revision` next time, at once if it `has_more`. With no `after`, it lists them all. On 409 `unknown_revision`, start again with none |
| `PUT /requests/ID/range` | Sets a new `earliest_start` and `latest_start` |
| `PUT /requests/ID/length` | Sets a new `seconds` and `min_seconds`, until the cue is firm |
| `PUT /requests/ID/reporter` | Switches to another `reporter`, until the cue is firm. The request gives up its cue and is booked afresh, but keeps its place in the queue |
| `GET /requests/ID/offer` | The `cue` that an exclusive request would have if it consented now. It holds nothing |
| `PUT`, `DELETE /requests/ID/consent` | Gives or withdraws an exclusive request's consent to be merged |
| `DELETE /requests/ID` | Cancels it |
| `GET /reporters` | Who can be asked for |

| The desk | |
|-|-|
| `PUT /reporters/NAME`, `GET /reporters` | `switch_seconds` pass between two reports. Reports that are less than `rest_seconds` apart last at most `stretch_seconds` from first to last. The example has the defaults |
| `PUT /lines/NAME`, `GET /lines` | `switch_seconds` pass between two reports. Any line can carry any reporter |
| `POST /stations`, `GET /stations` | Adds a station by `name`, and shows its `key` once |
| `POST /stations/NAME/key` | Replaces its key |
| `POST /interruptions`, `GET /interruptions` | Takes everyone, or just some `reporters` or `lines`, for a `reason`, for `seconds`, from `start` or now. A firm cue that still has its start and its minimum just ends sooner. The reply lists who was `displaced`, with their new cues |
| `PATCH /interruptions/ID` | Sets its whole length in `seconds`, as when a speech overruns |
| `DELETE /interruptions/ID` | Ends it now, or calls it off. That gives a report on air its ending back, if there's still room |
| `GET /rundown?from=TIME&reporter=NAME` | The `reports` in order, with their stations, and the `unbooked` requests. Both filters are optional |

### After a restore
To restore the data, stop the server and start it on a copy of its folder. A revision that was given
out after the copy was made then gets 409 `unknown_revision` at once. The station should drop what
it knew and list its requests again, since those that it made after the copy are gone. Earlier
revisions go on working, and so do all of them after a restart or an upgrade.

Revisions are whole numbers that rise, below 2^53. Each station has its own, and they skip by a
random amount at its first change after each start of the server, whatever the clock says. That has
two limits:
- A lost revision can be given out again by chance, and is then accepted. The odds are under one in
  100 billion for each revision that the station has had since the restore. They get worse only after
  tens of thousands of restarts.
- It takes a start. Putting back a snapshot of a running machine, with its memory, isn't noticed.

## How it books

A request gets the first of these that works, at its whole `seconds` and shortening nobody:

1. The earliest free time in its range.
2. A time that's freed by moving other reports within their ranges.
3. A place in a compatible report.
4. A time that's freed by merging reports, whether its own or others'.

If none does, it gets the first of these, and otherwise waits until time is freed:

5. A shorter cue, down to its `min_seconds`. That's the longest that it can have in free time or in
   a report as it stands. If there's none, it's the longest that moving others makes, or else
   merging them. Nobody else is shortened.
6. A cue for which others that aren't firm are shortened too, down to their own minimums.

**Who gives up how much.** In step 6 the new request takes only its minimum from others. Of the ways
to fit that in, it gets one in which the station that gives up most gives up least, so neighbors
share the loss evenly as far as their minimums allow. Each then gets back what wasn't needed. In a
cluster, none of them could then have one second more, however the rest were moved or merged, with
the new request at its minimum and the rest at their new lengths. The limits on a handful (below)
apply to that too.

After each change, a short report that isn't firm grows into any free time, and a short request
leaves its report if it can be longer elsewhere, alone or in another as it stands. Apart from step
6, others are moved for one that's booked only if that makes it whole, and only among a handful.

NOTES.md has the smaller rules and the quotas.

### Among a handful
Two requests *compete* if they want the same reporter and could clash somewhere in their ranges,
at their whole lengths, allowing for the longest that the reporter or any line takes to switch. One
whose cue is firm doesn't count, and anyone who shares a report with a competitor does.

If a request competes with at most five others, steps 2 and 4 to 6 try every order and grouping of
them. So it gets a cue if moving, merging or shortening them makes room, however busy the night is
at other times. It gets its whole length, and a report of its own, if moving is enough for that and
costs nobody seconds. If there's no room, no cue changes.

The same is tried with the requests whose cues are in its way, if there are at most five and it
isn't in a crowd that's waiting. Those are made up to five with the nearest that are in their way in
turn.

Between reporters, what counts is a *cluster*: all the requests that could be in each other's way,
directly or through one another. Any line can carry any reporter, so that's any two that could clash
somewhere in their ranges, allowing for the slowest line's switch, and the reporter's if they want
the same one. They count however many lines are free. Those that wait count, and firm ones don't. In
a cluster of at most six, every order, line and grouping is tried, whichever reporters they want.
Requests that could be within their reporter's rest of each other make a wider cluster, which is
tried next if it too has at most six.

A request that waits, shares or is short is tried again whenever a call, a move or a shortening
frees time near its range, or near that of any of these others. Near means within the reporter's
stretch and rest together, if they need rest, and always within ten minutes. Time passing isn't
enough, even if it leaves a crowd with only six cues that aren't firm.

The promise stops in three places, and on a night that's too heavy (below):
- **Other reports stay put.** In a cluster of over six, it doesn't cover a layout that needs another
  reporter's report to change its time, length or line, whether to free a line or a station. Nor
  does it cover one that gets the reporter's rest by changing a report outside the handful.
- **No report is held back for rest.** Each starts at the first second that the rules allow after
  the one before it, including any rest that's due by then. It doesn't cover a layout in which one
  has to start later than that, only so that its stretch begins later and a following report fits.
  So no rest is taken before it's due. That goes by the least lengths that a step allows, so no
  report is kept longer just to hold back the next.
- **One call backs out of at most 50,000 dead ends,** and after that each search stops at its first.
  A dead end is a partial layout that can't be finished only because of rest, or because there are
  several lines and some switch more slowly than the reporter. Where neither gets in the way, there
  are no dead ends. Searches in clusters have 50,000 of their own. There a dead end is a partial
  layout that can't be finished and in which rest has put off some start, so lines alone make none.
  Each length that's tried is a search of its own.

### In a crowd
Beyond that promise, moving, merging and shortening others is a bounded search, which also changes
other reporters' reports. On a very tight night, or when thousands are displaced at once, it can
merge or shorten a request, or leave it waiting, although some other layout had room. Even so,
nobody waits who could have free time at their minimum, or a place in a report if it ended sooner.
The search looks at two dozen reports at a time, so in a wide range it can miss a far one that could
be shortened.

If it finds room for a request, and one that's ahead in the queue is waiting for just the same, that
one gets the cue, so long as its station is free then.

A crowd isn't planned afresh, since steady cues matter more. Requests are fitted in as they come,
which books about 6,900 of the 10,000 on slow/full_quota.sh's `wide` night, where about 8,100 fit.

### On a night that's too heavy
So that the desk is never refused, one call stops searching after about five seconds' work, which
it counts in steps. For about one second more, it gives those whom the change affects any time
that's free, or a place in a report, which may end sooner for them. The rest stay as they are, even
if there's room, until a later change has the steps to reach them. No booking is lost. Only nights
that were built for it have reached this limit, and on those any change can take that long while the
crowd waits.

A new cue's 30 seconds of notice count from when the call's work began, so there its station hears
of it that much later. An interruption for now begins only when its turn comes, which took about 30
seconds behind a dozen such calls.

## What's proved, and what isn't

The proofs and checks are about what's saved, and they trust the store and the machine's clock. That
the routes save what the caller sent, and show what's saved, is only tested.

**Proved**
- No cue starts outside its request's range, is longer than its `seconds` or shorter than its
  minimum, or is shared unless the request allows that. The planner's cues are checked for this on
  every call.
- The planner merges requests only if they want the same reporter, have a start and a length in
  common, and may all share.
- Making room never takes away a booking, or changes what a station asked for or agreed to. It may
  move, merge or shorten one, and the planner's choice of times, lengths and lines isn't proved.
- A request that's cut counts as served, and so isn't rebooked, only if one of its cut reports is as
  long as its minimum. That every such cut does count is only tested.
- Switching reporters drops the cue, and any later cue counts as the new reporter's time. The
  request keeps its range, lengths, format, consent and place in the queue. That the planner follows
  the queue is only tested.
- A request reads `on_air` just while its report is running, even one that's going to be cut, unless
  it's been canceled.
- A station's feed shows only that station's requests. That the caller is that station, and that the
  feed misses nothing, are only tested.

**Checked on every change, by a check that's proved.** A change that fails a check isn't saved. This
one covers the reports from a day ago onward, including cut ones. src/guarantees.stet has the exact
words.
- No reporter, line or station has two different reports at once.
- Reporters and lines get their time to switch, and reporters get their rest. An interruption
  counts as rest, even for a reporter whom the desk has on air.
- Nobody is on air with a reporter or a line that the desk has taken, or that's switching back.

**Checked on every change, by checks that are partly proved.** The first two are proved for one
request. That they're applied to every request that changed is only tested, as are their exceptions
and the rest of this list.
- With under 30 seconds to go, a cue is *firm*: nobody is given one, or a new time, length or line,
  and nobody joins the report. Those seconds count from when the call's work began, so a slow call
  gives less notice.
- A booked request that its station leaves alone keeps a cue. A firm cue keeps its time, length,
  line and reporter, unless its station cancels, sets a range that leaves it out, or withdraws
  consent while sharing. The exception is a cue that runs into an interruption that the change adds
  or resizes.
- If a firm cue that hasn't begun has its start and its minimum before such an interruption, it
  keeps its start and line, and ends just as the interruption starts. That end needs no notice.
- The first two have one more exception. Calling off an interruption can give a station back the
  report that it's airing, in place of any rebooking. That report is with the same reporter, and runs
  for at least the request's minimum and no longer than it was booked for.
- A request isn't changed or canceled while it's on air, even if its report is going to be cut.
- A station gives up a cue only by canceling, by a range that leaves it out, by withdrawing consent
  while sharing, by switching reporters, or by a new length for which it's too short, or too long and
  shared.
- A cut report stays with the reporter who gave it, whoever its request is for now.
- Only a request's own station changes it or consents for it, one request at a time. A request is
  never removed, and keeps its format.

**Only tested**
- A valid call is accepted, nobody waits, shares or is short while there's free time for them, and
  no cue changes if there's no room. Nobody is shortened unless someone is booked. A slow model
  judges random nights that are played through the routes.
- The promise among a handful, for one reporter and in a cluster, against a model that tries every
  second and line, both on the planner and through the routes. That includes who is tried again when
  time is freed, and that a request gets its whole length, and shortens nobody, whenever it can. On
  the planner, and where nobody needs rest, it also includes that nobody gives up a second that
  wasn't needed. Its limits on dead ends have tests of their own.
- A report gets its ending back just when there's room with every other cue where it is. A slow
  model tries every set of the reports that are on air.
- No call books a request ahead of an identical one that waits and could take its cue. A slow model
  judges the planner on crowded random nights.
- The order of those who wait, who gives up how much, how well the search does, and everything else
  that the routes show.
- Stations hear of each change, or after a restore are told to start again. One can't tell that
  another has made a request, except from its own cues and offers when they compete.
- Changes survive crashes, and callers who act at once. Calls work after the clock is put back.
- The desk's interruption goes through on the heaviest nights that we could build.

test/night.py plays a night of 2,400 requests against the built server, and slow/full_quota.sh plays
five of 10,000. test/flexible_night.sh and slow/flexible_quota.sh play the same with minimums. At
that size the slowest call took 1.6 s on a busy machine. test/heavy_nights.stet replans 13 nights of
10,000 that are built to be slow, and slow/slow_clusters.sh two more. Ten take up to 4 s. Five reach
the limit on work, in 3 to 12 s, against a CPU limit of 60 s. slow/flexible_heavy_nights.sh replans
all of them with minimums, which took up to 16 s. slow/busy_desk.sh has the desk wait behind such
calls.

## The code

src/planner.stet books, with src/board.stet as its working copy. src/handful.stet searches among a
handful, and src/rearrange.stet in a crowd, within the limits in src/effort.stet. src/clusters.stet
finds the clusters, src/lengths.stet the longest cue that fits, and src/endings.stet gives reports
their endings back. src/safety.stet has the checks on the schedule, and src/promises.stet those on
one request. src/state.stet has the data and the rules for each change.
