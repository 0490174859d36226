# Reviews

## 2027-01-09, at 243be33

Two bugs, both seen on the built server. In both, every request is exclusive and from a different
station, there's one line, and times are the defaults unless it says otherwise. "60–120 s" is
`min_seconds` 60 and `seconds` 120.

### 1. A station is left waiting after a second interruption makes room for it
The desk sets omar to `{"stretch_seconds": 600, "rest_seconds": 120}`. Then:

1. wxyz books maya for 1,200 s at exactly 20:00:00.
2. At 20:00:01 the desk schedules 30 s from 20:19:00, so wxyz will be cut then.
3. kabc asks for omar for 60 s, from 20:15:00 to 20:20:00, and gets 20:19:45.
4. ktop asks for omar for 60 s at exactly 20:20:00, and rightly waits.
5. The desk schedules 30 s from 20:01:00. wxyz's cut moves there, which frees the line until 20:19:00.

**Right:** kabc moves to 20:15:00, and ktop is booked at 20:20:00. ktop has one competitor, so rule 8
covers it, and README.md says that it's tried again whenever a call frees time near its range.

**Seen:** kabc stays at 20:19:45, and ktop still reads `waiting`. Sending the line's same settings
again, which changes nothing, then books both as above. The same happens if all three ask for maya,
and she has `{"rest_seconds": 0}`. With the default times and maya alone, both are booked.

### 2. A station loses seconds that the new booking didn't need
1. wxyz asks for maya for 60–120 s, from 20:01:00 to 20:02:00, and gets all 120.
2. kabc asks for omar for 60–300 s, from 20:00:00 to 20:05:00, and gets all 300.
3. ktop asks for omar for 240 s, from 20:03:00 to 20:04:00.

**Right:** kabc has 20:00:00 to 20:01:50, wxyz 20:02:00 to 20:03:50, and ktop 20:04:00 to 20:08:00.
README.md says of those who are shortened, "Each then gets back what wasn't needed", and only 10 of
wxyz's seconds were.

**Seen:** kabc is as above, but wxyz ends at 20:03:00, with half of its report gone, and ktop has
20:03:10 to 20:07:10. If wxyz then asks for exactly 110 s, it gets the right layout. If all three ask
for omar, wxyz keeps 105 s, which is all that his switch allows. In other random nights with two
reporters, the new request also got more than its minimum out of the seconds that weren't given back.

### For the owner to decide
README.md or NOTES.md allows each of these, but each can hurt a user. All were tried.

- **A firm cue is lost whole if an interruption touches its end.** wxyz has 60–600 s at exactly
  20:00:00. At 19:59:50 the desk schedules 60 s from 20:09:00. wxyz is `missed`, with nine minutes
  free, and calling the interruption off doesn't help. Ten seconds later it would have aired until
  20:09:00. A firm cue is also lost when the desk takes just its line, although another is free.
- **A called-off interruption can still cost a report its ending.** wxyz is on air for ten minutes,
  and the desk schedules 30 s from 20:01:00. ktop is booked at 20:05:00, and could start as late as
  20:15:00. The desk calls it off. ktop isn't moved, so wxyz is still cut after one minute.
- **One station can take a reporter for the whole night.** With 21 exclusive requests of 20 minutes,
  another station got no 30 s in eight hours. The desk can't cancel them.
- **A switch can't be tried first, or undone.** wxyz leaves maya for omar, who is full. kabc gets
  its time, and wxyz still waits when it switches back. The ticket asks for this.
- **A displaced request jumps the queue for good.** One whose interruption was called off, and that
  got its cue back, later moved to another hour and was booked ahead of one that already waited there.
- **Reports that have aired can stop the desk from giving a reporter more rest.** A stretch that's
  shorter than one of the last day's gets 409 `schedule_conflict`, even with nothing to come.
- **No report is held back for rest.** Ask for maya for 485 s at 20:15:00, 700 s from 20:23:20 to
  20:28:35, and 120 s from 20:24:10 to 20:26:20. The third waits, although all fit. It's also so
  where a later start on a slower line would have brought the rest.
- **If the clock is put back,** a report that has aired reads `booked` again.

### What was tried
- About 12,000 random nights through the routes, on a scratch copy whose clock could be set, judged
  by a model written apart from the project's. They mixed requests, switches, lengths, ranges,
  consent, cuts and call-offs. It checked clashes, rest, firm cues, the feed, the rundown, offers,
  the queue's order and the promises among a handful. It found bug 2, and a few layouts that the
  limit on rest leaves out. No call got a 5xx.
- On the built server: no key, a wrong key, another station's and the desk's on the request routes,
  a station's on the desk's, and a key replaced during a waiting feed. Repeated idempotency keys,
  also after a restart. Twelve switches at once, a switch after a cut, and a kill during writes. Odd
  times, bodies and queries. All were right.
- Crowded nights of eight shapes, from 400 to 10,000 requests, with minimums. No call took a second.
- Not tried: a damaged data folder, and the nights that reach the limit on work.
