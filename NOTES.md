# Notes

## Open questions about the spec
None.

## Rules that must always hold
1. A page's box contains all its cars at every time from its last update onward.
2. `near` and `within` list exactly the free cars that a check of every car's straight-line
   prediction would, in whole units. `nearest` and `book` choose just what such a check would, and
   no query lists a booked car.
3. A car has exactly one entry, its latest report. A kill never leaves it with two or none.
4. No car is ever booked for two pickups at once, and no pickup has two cars, even when several
   commands run together.
5. No kill, power cut, checkpoint or overlap of commands undoes an answer from `run` or a single
   change, even `stale`, `missing` or `none`. So an answered booking lasts until a `release` or an
   `assign` for its own pickup, and an answered release stays done. An `assign` that's cut short has
   happened whole or not at all, so its pickup never loses one car without getting the other.
6. Damage is refused, whether bytes were changed, lost or added. It never becomes a wrong answer or
   silently drops an answered change, except as README.md says under "Damage".

## Other rules
Cars and queries:
- An area's edge counts as inside it.
- A query may be for any time. One before a car's report follows the same line backward.
- Reports don't expire, so a silent car drives on along its line.
- A report with the same time as the car's entry replaces it.
- A removal leaves no trace, so a report that arrives after it adds the car again, however old it is.
- Each car's times are its own, and no report is refused or changed for being far from the fleet's
  time. One that's dated far ahead passes any earlier SINCE, and makes that car's next ones stale until
  it's removed.
- `nearest` and `book` compare exact distances, and not the rounded ones that are printed.

Bookings:
- After `none`, nothing is remembered. After a release, the pickup's number may be used again.
- If the pickup already has a car, `book` ignores its other numbers. They still have to be in range.
- A booked car that has been removed is still the answer to its pickup's repeated `book` or `assign`.
- A released car is free at its latest report. If it has no entry, it isn't listed until it reports.

Commands that fail:
- A command that fails or is killed before it answers may still have saved its change. Sending it
  again is safe, unless the car or the pickup has had another change since. A repeated report would
  undo a later removal, and a repeated removal a later report. A repeated `book` would book again
  after a release, and a repeated `release` would end a later booking with that number. A repeated
  `assign` would undo a later `release` or `assign` for its pickup, if its car is still free.
- A single query, which includes `nearest` and `where`, may show a change that was never answered,
  if its writer failed or was killed. A power cut can then take it back.

Commands that overlap:
- Of several commands that wait, any may go next.
- A change waits only for the single queries that have already begun, and new ones wait behind it.
- Other commands may act between any two of `run`'s lines.
- A writer makes DIR/queue if it's missing. It holds no data and needn't be copied. A command that
  can't open it still works, but may wait longer. If one is suspended while it waits, each turn of the
  others may start a second late.
- Stop all commands before you move or replace the folder itself, since it's what they lock.

Input to `run`:
- `run` skips blank lines, but counts them. It answers a bad line with `error line N: …` and goes on.
- A last line with no newline is bad, since it may have been cut short.
