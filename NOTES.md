# Notes

## Open questions about the spec
- **What makes a car free?** The spec gives cars no status. So the index holds only free cars: a
  report adds one, and dispatch removes it when it takes a passenger or goes off duty.
- **What is an area?** Both a rectangle and a circle around a pickup are offered. Edges count as inside.
- **What about reports that arrive out of order?** One that's older than the car's entry is ignored,
  and one with the same time replaces it. A removal leaves no trace, so a report that arrives after
  it adds the car again, however old it is.
- **Do reports expire?** The spec doesn't say so, and they don't. A silent car drives on along its line.
- **Should a journal that ends badly stop the index?** Damage that reaches its last mark can't be told
  from a write that a crash cut short, so it doesn't. Changes that were `ok` are then dropped with no
  error. Refusing it would need someone to step in after a kill. Telling the two apart would need a
  new format that keeps the journal's length somewhere else.
- **Should a single query check the whole index?** It doesn't, so it can give a wrong answer from a
  file that has good checksums and yet a car twice or a stale change. Only forgery or a bug makes
  such a file. Checking would make a query as slow as a single `report`.
- **May a single query show a change that was never answered?** It may, if the change's writer failed
  or was killed, and a power cut can then take it back. Otherwise readers would have to write.
- **What should be done with a damaged index?** There's no repair, so delete it, `init` it again and
  let the cars report. A command could save what comes before the damage, but some cars would be
  missing or out of date.

## Rules that must always hold
1. A page's box contains all its cars at every time from its last update onward.
2. A query lists exactly the cars that a check of every car's straight-line prediction would, in
   whole units.
3. A car has exactly one entry, its latest report. A kill never leaves it with two or none.
4. A change that was answered with `ok` is never lost, even in a power cut or when several commands
   run at once. Nor does a power cut undo what `stale`, `missing` or a query in `run` said.
5. A damaged page or journal entry is refused, and never turned into a wrong answer. The open
   questions give the two exceptions.

## Other rules
- A query may be for any time. One before a car's report follows the same line backward.
- Each car's times are its own. A report dated far ahead makes that car's next ones stale until it's
  removed, and doesn't affect any other car's.
- A command that fails or is killed before it prints `ok` may still have saved its change.
  Sending it again is safe, unless the car has had another change since. A repeated report would
  undo a later removal, and a repeated removal a later report.
- Stop all commands before you move or replace the folder itself, since it's what they lock.
- If the end of the journal is lost or wiped, including its last mark, that can't be told from a
  write that a crash cut short. The whole batches before it count. If it doesn't stop at a mark,
  `check` says `unfinished`, and the next writer drops the rest.
- A torn batch whose own bytes happen to spell a valid mark is reported as damage. That takes a
  32-bit checksum to match by chance, or a sender who can read the file and picks a car's id to match.
- A single query only notices damage in the journal and in the pages that it reads. If the checksums
  are good, it doesn't notice a car that's there twice or a change that should have been refused.
  `check` notices all of these.
- `run` skips blank lines. It answers a bad line with `error line N: …` and goes on. A line of over
  4,096 bytes is bad, and so is a last line with no newline, since it may have been cut short.
- `run` exits with 0 even if some answers were `stale` or `missing`.
- `simulate` makes at most 100 million cars.
