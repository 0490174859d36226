# Reviews

Bugs 1 to 4 below have been fixed, and a firm cue is no longer lost whole if an interruption touches
only its end and leaves its minimum. The owner has decided that the other gaps stay as they are.

## 2027-01-09, at 243be33

Two bugs, both seen on the built server. In both, every request is exclusive and from a different
station, there's one line, and times are the defaults unless it says otherwise. "60–120 s" is
`min_seconds` 60 and `seconds` 120.

### 1. A station is left waiting after a second interruption makes room for it
The desk sets omar to `{"stretch_seconds": 600, "rest_seconds": 120}`. Then:

1. wxyz books maya for 1,200 s at exactly 20:00:00.
2. At 20:00:01 the desk schedules 30 s from 20:19:00, so wxyz will be cut then.
3. kabc asks for omar for 60 s, from 20:15:00 to 20:20:00, and gets 20:19:45.
4. ktop asks for omar for 60 s at exactly 20:20:00, and rightly waits.
5. The desk schedules 30 s from 20:01:00. wxyz's cut moves there, which frees the line until 20:19:00.

**Right:** kabc moves to 20:15:00, and ktop is booked at 20:20:00. ktop has one competitor, so rule 8
covers it, and README.md says that it's tried again whenever a call frees time near its range.

**Seen:** kabc stays at 20:19:45, and ktop still reads `waiting`. Sending the line's same settings
again, which changes nothing, then books both as above. The same happens if all three ask for maya,
and she has `{"rest_seconds": 0}`. With the default times and maya alone, both are booked.

### 2. A station loses seconds that the new booking didn't need
1. wxyz asks for maya for 60–120 s, from 20:01:00 to 20:02:00, and gets all 120.
2. kabc asks for omar for 60–300 s, from 20:00:00 to 20:05:00, and gets all 300.
3. ktop asks for omar for 240 s, from 20:03:00 to 20:04:00.

**Right:** kabc has 20:00:00 to 20:01:50, wxyz 20:02:00 to 20:03:50, and ktop 20:04:00 to 20:08:00.
README.md says of those who are shortened, "Each then gets back what wasn't needed", and only 10 of
wxyz's seconds were.

**Seen:** kabc is as above, but wxyz ends at 20:03:00, with half of its report gone, and ktop has
20:03:10 to 20:07:10. If wxyz then asks for exactly 110 s, it gets the right layout. If all three ask
for omar, wxyz keeps 105 s, which is all that his switch allows. In other random nights with two
reporters, the new request also got more than its minimum out of the seconds that weren't given back.

### For the owner to decide
README.md or NOTES.md allows each of these, but each can hurt a user. All were tried.

- **A firm cue is lost whole if an interruption touches its end.** wxyz has 60–600 s at exactly
  20:00:00. At 19:59:50 the desk schedules 60 s from 20:09:00. wxyz is `missed`, with nine minutes
  free, and calling the interruption off doesn't help. Ten seconds later it would have aired until
  20:09:00. A firm cue is also lost when the desk takes just its line, although another is free.
- **A called-off interruption can still cost a report its ending.** wxyz is on air for ten minutes,
  and the desk schedules 30 s from 20:01:00. ktop is booked at 20:05:00, and could start as late as
  20:15:00. The desk calls it off. ktop isn't moved, so wxyz is still cut after one minute.
- **One station can take a reporter for the whole night.** With 21 exclusive requests of 20 minutes,
  another station got no 30 s in eight hours. The desk can't cancel them.
- **A switch can't be tried first, or undone.** wxyz leaves maya for omar, who is full. kabc gets
  its time, and wxyz still waits when it switches back. The ticket asks for this.
- **A displaced request jumps the queue for good.** One whose interruption was called off, and that
  got its cue back, later moved to another hour and was booked ahead of one that already waited there.
- **Reports that have aired can stop the desk from giving a reporter more rest.** A stretch that's
  shorter than one of the last day's gets 409 `schedule_conflict`, even with nothing to come.
- **No report is held back for rest.** Ask for maya for 485 s at 20:15:00, 700 s from 20:23:20 to
  20:28:35, and 120 s from 20:24:10 to 20:26:20. The third waits, although all fit. It's also so
  where a later start on a slower line would have brought the rest.
- **If the clock is put back,** a report that has aired reads `booked` again.

### What was tried
- About 12,000 random nights through the routes, on a scratch copy whose clock could be set, judged
  by a model written apart from the project's. They mixed requests, switches, lengths, ranges,
  consent, cuts and call-offs. It checked clashes, rest, firm cues, the feed, the rundown, offers,
  the queue's order and the promises among a handful. It found bug 2, and a few layouts that the
  limit on rest leaves out. No call got a 5xx.
- On the built server: no key, a wrong key, another station's and the desk's on the request routes,
  a station's on the desk's, and a key replaced during a waiting feed. Repeated idempotency keys,
  also after a restart. Twelve switches at once, a switch after a cut, and a kill during writes. Odd
  times, bodies and queries. All were right.
- Crowded nights of eight shapes, from 400 to 10,000 requests, with minimums. No call took a second.
- Not tried: a damaged data folder, and the nights that reach the limit on work.

## 2027-01-09, a second review, at d89c31a

Two more bugs, both seen on the built server. The code hasn't changed, so the two above are still
open. Here too there's one line and the default times, and each request is for maya, exclusive and
from a different station, unless it says otherwise.

### 3. After a restore, the feed hides a changed cue
1. wxyz books 60 s, from 20:00:00 to 20:10:00. The server is stopped, its data folder is copied, and
   it's started again.
2. The desk schedules 120 s from 20:00:00. wxyz's feed gives it 20:02:15, and `revision` 2.
3. The server is stopped, and started on the copy.
4. Before wxyz polls again, the desk enters the interruption again, now for 300 s.
5. wxyz calls `GET /requests?after=2&wait=25`, as README.md tells it to.

**Right:** its new cue of 20:05:15, or 409 `unknown_revision`, which the same call gets before
step 4. Rule 7 says that a station can see every change to its cue.

**Seen:** after 25 seconds, 200 with `revision` 2 and no requests. Only `GET /requests/ID`, or
reading the feed from an earlier revision, shows 20:05:15. So wxyz still expects 20:02:15, which is
inside the interruption, and nothing warns it.

### 4. A later request is booked ahead of an identical one that's waiting
These are made in order:

| | Seconds | From | To | Format |
|-|-|-|-|-|
| 1 | 60 | 20:02:00 | 20:03:00 | shared |
| 2 | 90 | 20:02:30 | 20:12:30 | exclusive |
| 3 | 60 | 20:03:30 | 20:08:30 | shared |
| 4 | 60 | 20:03:00 | 20:05:00 | shared |
| 5 | 120 | 20:04:00 | 20:05:00 | exclusive |
| 6 | 90 | 20:02:30 | 20:12:30 | exclusive |
| 7 | 180 | 20:00:30 | 20:10:30 | exclusive |
| 8 | 60 | 20:00:00 | 20:02:00 | shared |
| 9 | 180 | 20:00:30 | 20:10:30 | exclusive |

**Right:** 7 is booked before 9 is, since they ask for just the same. README.md lets the search in a
crowd miss a layout, so both might wait. But NOTES.md serves stations in the order that they asked,
and here the layout was found.

**Seen:** 9 gets 20:07:00 to 20:10:00 at once, with 3 and 4 merged for it, and 7 still reads
`waiting`. It's rare: asking again for what each waiting request wanted showed it in 20 of 47,000
random nights of 6 to 22 requests. Some of those had no shared request.

### For the owner to decide
None of these is in the first list. Each can hurt a user, and all were tried.

- **Asking for more time can cost the whole booking.** wxyz has 60 s at exactly 20:00:00, kabc has
  20:01:15, and ktop waits for 20:00:00. wxyz sets its length to 90 s, which can't fit. It gets 200
  and loses its cue to ktop, and going back to 60 s doesn't help.
- **Withdrawing consent gives the time to whoever joined.** wxyz books exactly 20:00:00 and
  consents, and kabc, which is `shared`, joins. wxyz withdraws, and waits, while kabc has the report
  to itself.
- **One station can cut everyone's shared report, and then leave.** Ten stations share 60–600 s. An
  eleventh joins for 60 s, and cancels once the cue is firm. All ten keep 60 s, with the rest free.
- **A reporter may get no break.** The desk's interruption counts as rest, even if it has maya on
  air. With one of 185 s after every 20 minutes, she was booked for nearly three and a half hours on
  end.
- **Slips in the setup take effect at once.** `PUT /reporters/maya` with just `rest_seconds` puts
  her switch and stretch back to the defaults. A mistyped name in `PUT /lines/NAME` makes a line
  that doesn't exist, which is given cues and can't be removed.
- **On a night that's too heavy, a new range can lose a cue although the time is free.** With 8,000
  waiting, a station moved its booking with an idle reporter from near them to two hours later. It
  read `waiting`, and still did after later calls, while a new request was booked in free time.
- **A full disk refuses the desk's interruption** with 507, as it does a request. Rule 10 doesn't
  say so. This was tried with a limit on the size of files.

### What was tried
- The data folder: each file removed, cut short or with a bit flipped, after a kill and after a
  clean stop. Also a link to it, a second server on it, and replacing it while in use. Damage was
  refused or harmless, but for a journal that's cut short after a kill. The store's library takes
  that for a torn write, and logs it, so the server started with 3 of 20 bookings.
- Data from three older builds (27734c1, 1091b7d and 2ae69ee), upgraded with a cut report on air,
  and then a call-off and a switch. All were right.
- A night that reaches the limit on work, built through the routes. Changes took about 6 s. The
  desk's interruption went through in 10 s behind 40 writes, and in 18 s beside 60 offers.
- 136 ordinary nights with minimums, most with unequal lines, of up to 10,000 requests, each with a
  speech that overran and was called off. The slowest call took about half a second.
- The quotas on reporters, lines, requests and interruptions, and paging a feed of 10,000. Also
  9,000 waiting feeds, and 3,000 with `STET_MEMORY=512M`, where some got 503. Neither delayed the
  desk.
- On a scratch copy whose clock could be set, 12,000 nights of up to 80 calls, in which stations had
  several requests, the desk changed the times, days passed and the clock was put back. No call got
  a 5xx, nothing clashed, and no replan left anyone waiting or short with time free.
- On the same copy, 20,000 nights of up to five open requests, with stations that had several,
  against a model that tries every layout and leaves out rest. It found only bug 2, which never
  showed with one reporter.
- Not tried: a rundown from far back over many full nights, or the server behind a real proxy.
