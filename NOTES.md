# Notes

## Open questions about the spec
None.

## Rules that must always hold
1. A page's box contains all its cars at every time from its last update onward.
2. `near` and `within` list exactly the free cars that a check of every car's straight-line
   prediction would, in whole units. `nearest` and `book` choose just what such a check would, and
   no query lists a booked car.
3. A car has exactly one entry, its latest report. A kill never leaves it with two or none.
4. No car is ever booked for two pickups at once, and no pickup has two cars, even when several
   commands run together.
5. A change that was answered with `ok` is never lost, even in a power cut or when several commands
   run at once. Nor does a power cut undo what `stale`, `missing`, `none` or a query in `run` said.
6. A booking that was answered lasts until it's released, by a `release` or an `assign` for its own
   pickup, and an answered release stays done, through kills, power cuts and checkpoints. An `assign`
   that's cut short has happened whole or not at all, so its pickup never loses one car without
   getting the other.
7. A damaged page, booking or journal entry is refused, and never turned into a wrong answer. The
   rules about damage, below, give the two exceptions.
8. An answered change is never silently dropped from a file whose end is intact, even if bytes
   before that have been lost or added. README.md gives the limit.

## Other rules
Cars and queries:
- A car is free when it has an entry and no booking.
- An area is a rectangle, or a circle around a pickup. Edges count as inside.
- A query may be for any time. One before a car's report follows the same line backward.
- A report that's older than the car's entry is ignored, and one with the same time replaces it. A
  removal leaves no trace, so a report that arrives after it adds the car again, however old it is.
- Each car's times are its own. A report dated far ahead makes that car's next ones stale until it's
  removed, and doesn't affect any other car's.
- The fleet's time is what most cars are reporting. It only affects speed, and no report is refused
  or changed for being far from it.
- Reports don't expire, so a silent car drives on along its line. `nearest` and `book` pass over a
  car whose latest report is dated before SINCE.
- `nearest` orders cars by exact distance, and then by id. DISTANCE is rounded up to a whole unit.
- When enough cars qualify close by, `nearest` and `book` cost about as little with a huge RADIUS as
  with a small one.

Bookings:
- `book` takes the car that `nearest` would list first. After `none`, nothing is remembered.
- If the pickup already has a car, `book` names that one and changes nothing, whatever its other
  numbers are. They still have to be in range.
- `assign` books any free car, wherever it is and however old its report, and releases the pickup's
  other car in the same step. If the car has no entry or is another pickup's, it prints `none`, and
  the pickup keeps what it had.
- If the pickup already has that car, `assign` names it and changes nothing, even if it has no entry.
- Only `release`, or an `assign` of another car to its pickup, ends a booking. After a release, the
  pickup's number may be used again.
- A booked car's reports and removals are answered and kept like any other's, and it stays booked.
  While it has no entry, `where` says `missing`.
- A released car is free at its latest report. If it has no entry, it isn't listed until it reports.
- `check` counts every entry in `cars`, booked or not, and every booking in `bookings`.
- An index from before there were bookings opens with none.

Commands that fail:
- A command that fails or is killed before it answers may still have saved its change. Sending it
  again is safe, unless the car or the pickup has had another change since. A repeated report would
  undo a later removal, and a repeated removal a later report. A repeated `book` would book again
  after a release, and a repeated `release` would end a later booking with that number. A repeated
  `assign` would undo a later `release` or `assign` for its pickup, if its car is still free.
- A single query, which includes `nearest` and `where`, may show a change that was never answered,
  if its writer failed or was killed. A power cut can then take it back.
- Stop all commands before you move or replace the folder itself, since it's what they lock.

Commands that overlap:
- No command is kept waiting just because others keep coming: not a change by queries, nor a query by
  a feed. Of several that wait, any may go next.
- A change waits only for the single queries that have already begun, and new ones wait behind it.
- `run` gives up its turn every 50 ms, or after one request if that takes longer. So other commands
  may act between any two of its lines.
- A writer makes the empty file DIR/queue if it's missing. It holds no data and needn't be copied.
  A command that can't open it still works, but may wait longer. If one is suspended while it waits,
  each turn of the others may start a second late.

Damage:
- A journal that ends badly doesn't stop the index. If its end is lost or wiped, including its last
  mark, that can't be told from a write that a crash cut short. The whole batches before it count,
  and the rest is dropped with no error, even if it was answered. If it doesn't stop at a mark,
  `check` says `unfinished` until the next writer has run.
- A torn write whose bytes happen to spell a later mark is reported as damage. In the mark's own
  place, that takes a 32-bit checksum to match by chance, or a sender who can read the file and picks
  an id to match. It's likelier if the file's very last bytes, or two marks in a row, are an id that
  starts with `SYNC` or an older file's marks. Then it's up to 1 in 4,000 for a small index, and 1 in
  200 with a million cars.
- A single `near`, `within` or `nearest` only notices damage in the journal and in the pages that it
  reads. If the checksums are good, it doesn't notice a car that's there twice or a change that
  should have been refused, and may answer wrongly. `check` notices all of these.
- There's no repair. Delete a damaged index, `init` it again and let the cars report. Its bookings
  go with it.

`run` and `simulate`:
- `run` skips blank lines. It answers a bad line with `error line N: …` and goes on. A line of over
  4,096 bytes is bad, and so is a last line with no newline, since it may have been cut short.
- `run` exits with 0 even if some answers were `stale`, `missing` or `none`.
- `simulate` makes at most 100 million cars.
