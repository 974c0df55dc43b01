# Notes

## Open questions about the spec
- **What makes a car free?** The spec gives cars no status. So the index holds only free cars: a
  report adds one, and dispatch removes it when it takes a passenger or goes off duty.
- **What is an area?** Both a rectangle and a circle around a pickup are offered. Edges count as inside.
- **What about reports that arrive out of order?** One that's older than the car's entry is ignored,
  and one with the same time replaces it. A removal leaves no trace, so a report that arrives after
  it adds the car again, however old it is.
- **Do reports expire?** The spec doesn't say so, and they don't. A silent car drives on along its line.

## Rules that must always hold
1. A page's box contains all its cars at every time from its last update onward.
2. A query lists exactly the cars that a check of every car's straight-line prediction would, in
   whole units.
3. A car has exactly one entry, its latest report. A kill never leaves it with two or none.
4. A change that was answered with `ok` is never lost, even in a power cut or when several commands
   run at once.
5. A damaged file is refused, and never turned into a wrong answer.
