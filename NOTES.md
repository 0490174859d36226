# Notes

## Open questions
- **Does a time range limit the whole report, or its start?** SPEC.md only speaks of the start, so
  a range is the earliest and the latest start, both included. A report may end after it.
- **Which requests are compatible?** Those for the same reporter and the same length, from different
  stations, whose ranges have a second in common. Nobody gets more or less time than they asked for.
- **May a displaced station be rebooked outside its range, or in another station's place?** Neither.
  It waits, and its producer can widen the range or consent to share.

## What must always hold
1. My report starts at a second within my range, and runs as long as I asked, shared or not.
2. If I asked for my own conversation, I'm never merged unless my station has consented.
3. No reporter, line or station has two different reports at once.
4. Reporters and lines get their time to switch, and reporters get their rest.
5. Nobody is on air with a reporter or a line that the desk has taken.
6. Once I'm booked, only I or the desk's interruption can take that away, or move it at the last
   moment.
7. Whenever my cue changes, my station can see that it has. No other station sees my requests.
