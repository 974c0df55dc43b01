# Reviews

## 2027-01-07, of 6387b2e
Two bugs, both long waits. I found no wrong answer, panic or lost change, beyond the gaps that
NOTES.md already names. Times are from an otherwise idle machine with 4 cores.

### Bugs
**1. One `run` of slow requests shuts out every other command, for 34 s with 100,000 cars and for
over 8 minutes with a million.** Here the feed has stopped, so no car has reported since SINCE, and
dispatch sends its backlog of pickups with a radius that covers the island.

    ./cars init fleet
    ./cars simulate --cars 100000 --seconds 30 | ./cars run fleet > /dev/null
    seq 3000 | sed 's/.*/book & 150 25000 13000 50000 100/' > books
    ./cars run fleet < books > /dev/null &
    sleep 1; time ./cars near fleet 150 25000 13000 100

- Right: an answer in about a second. README.md says that other commands can use the index during a
  `run`, and "may wait a second or so if it's never idle". It allows each of these `book`s 10 ms.
- Seen: the `near` took 34 to 41 s in three tries. A `report` in its place took 38 s, so the feed that
  would give those pickups a car is shut out too. With `--cars 1000000 --seconds 5` the `near` took
  518 s. After 10 s, standard error advises ending the run that has the lock.

**2. Overlapping single queries keep reports and bookings out for as long as they go on.** It takes
100,000 cars and a journal that's fairly full, as it often is under a live feed.

    ./cars init busy
    ./cars simulate --cars 100000 --seconds 5 > five
    ./cars run busy < five > /dev/null; ./cars checkpoint busy
    head -n 30000 five | ./cars run busy > /dev/null
    for n in $(seq 32); do
      timeout 60 sh -c 'while :; do ./cars near busy 130 25000 13000 500; done' > /dev/null &
    done
    sleep 1; time ./cars report busy 1 9 0 0 0 0

- Right: `ok` in a few seconds. It takes 0.24 s alone, and 2.1 s if the same 32 loops query a copy of
  the index, so the machine's load doesn't explain it. While it waits, the queries go on listing cars
  from positions that can't be updated, and no car can be booked.
- Seen: the `report` took 59 s, and ended only when the loops did. So did a `book`. With 16 loops it
  took 3 to 6 s, and with 8 under a second. With a million cars and 350,000 changes in the journal,
  16 loops held up a report in a live `run` until they stopped, 24 s later. Just after a checkpoint,
  32 loops caused no wait.

### Known gaps, for the owner to decide
Each is in README.md or NOTES.md, and did what they say.
- **A file that loses its end can give one car to two pickups.** After `assign 900 7` said `booked 7`,
  I cut 9 bytes off DIR/index. `check` exited with 0, and `assign 901 7` said `booked 7`. After that,
  `check` said `clean`, so nothing shows that a booking was lost.
- **A wrong clock gets a car booked where it no longer is.** After `report 3 1800000000000 0 0 0 0`
  (milliseconds by mistake), `report 3 1800000005 40000 0 0 0` is `stale`. Then
  `book 5 1800000120 0 0 500 1800000000` takes car 3, which is 40 km away. SINCE doesn't screen it out.
- **Late messages undo newer ones.** `assign 900 2`, `release 900` and a retry of that `assign` keep
  car 2 for a finished pickup until someone releases it again. A report from before a `remove` that
  arrives after it lists the car again.
- **Damage costs every booking,** since there's no repair and no command that lists them. Cars report
  again by themselves, but dispatch has to restore the bookings from its own records.
- **A `run` follows the folder's name.** When I moved the folder away and made a new index there, it
  went on with the new one and gave no warning.
- **A torn batch can be refused as damage, and a single query can trust a forged one.** I saw both,
  but only by working out checksums from the file's salt.
- **Removals after a wrong clock slow queries.** This one is only in the last closing note. After one
  report dated 0 in a fleet on Unix time, removing 30,000 of 100,000 cars left `near` and `book` about
  10 times slower than the same removals did without it.

### What I tried
- 3.5 million random requests of all nine kinds against a separate model, with numbers at their
  limits, many ties, and pages of 256 to 65,536 bytes. They went through single commands, new `run`s
  and one that stayed open, with checkpoints between. Every answer and exit code matched.
- A file with bookings and `assign`s, cut at each byte and with a bit changed in each byte. It was
  refused, or read as it was after some whole command. A changed bit never gave an earlier state.
- 40 kills of `checkpoint`, and a write that failed partway through a feed. Nothing answered was lost.
- Restoring an older file under an open `run`, by `cp` and by `mv`, and then adding other changes of
  the same length. The `run` noticed each time.
- Two writers through a linked folder, which lost nothing, and a link to another folder's file, which
  is refused. An index inside another, odd folder names, closed and full streams, odd bytes and number
  forms, and the program's own file and output as its input.
- Speed with 1% of clocks wrong, all cars on one spot, and the extreme page sizes and horizons.

I didn't try real power cuts.

### What README.md calls proved
In a copy, these three slips left the claims of the changed functions proved, so README.md now names
them as gaps: dropping all but the first of a turn's changes just before its commit, answering only
the first five lines of each piece of input, and printing an extra `ok` after a bad line's error.

## 2027-01-07, second review, of b333e3e
The code is as it was for the review above, so its two bugs stand. I looked elsewhere, and found two
more. Times are from a machine with 4 cores.

### Bugs
**1. When a million cars report again after a pause, that takes over 2 minutes, and a single `book`
takes 78 s.** Here the feed stops for 8 hours, as for a night or an outage. Every clock is right.

    ./cars init night
    ./cars simulate --cars 1000000 --seconds 5 > five
    ./cars run night < five > /dev/null; ./cars checkpoint night; cp -r night partway
    awk '{ $3 += 28800; print }' five > morning
    time ./cars run night < morning > /dev/null

    head -n 300000 morning | ./cars run partway > /dev/null
    time ./cars book partway 1 28920 25000 13000 500 28800

- Right: seconds. It's one report from each car, which takes 11 to 13 s after a pause of 5 s, and 7 s
  into an empty index. After a pause of 5 s, the `book` takes 2 s. README.md names only cars that share
  one place and velocity as slow to update.
- Seen: the `run` took 133 s, and 142 s with another seed. The round after it took 13 s again. On
  `partway`, the `book` took 78 s, a `near` that began meanwhile waited 77 s, and a `where` after them
  took 70 s.
- It grows faster than the fleet: 2.6 s against 0.7 s with 100,000 cars, and 16 s against 2.4 s with
  300,000. At those sizes a pause of one hour costs nearly as much as eight.

**2. Bytes that go missing from the middle of the journal silently drop all the changes after them,
and a booked car is booked again.** A copy that skips an unreadable block does this, as
`dd conv=noerror` does. So it takes a damaged file, and no kill or power cut causes it.

    ./cars init cut
    ./cars simulate --cars 1000 --seconds 5 | ./cars run cut > /dev/null
    ./cars assign cut 900 7; ./cars assign cut 901 8; cp cut/index whole
    { head -c 12288 whole; tail -c +16385 whole; } > cut/index
    ./cars check cut; ./cars report cut 7 9 0 0 0 0; ./cars assign cut 902 7

- Right: exit code 4, as when the same block is filled with zeros. Rule 7 in NOTES.md says that a
  damaged journal entry is refused. Its exception is a journal whose "end is lost or wiped, including
  its last mark", but here the last 24 KB are all there, with both bookings and the last mark.
- Seen: `check` exited with 0, and said `cars 0`, `unfinished` and `bookings 0`, where there had been
  996 cars and 2 bookings. Then `assign` said `booked 7`, though pickup 900 had that car, and `check`
  said `clean`. Taking out one byte, or putting one in, also lost bookings with no error.
- If the owner counts this as part of the journal's limit, README.md and NOTES.md should say so.

### For the owner to decide
- **A few stopped clocks slow the whole feed for as long as they report.** With a million cars on Unix
  time, of which 1 in 1,000 always reported time 0, each round of reports took about 60 s from the
  third on, against 11 to 14 s. With 1 in 100 it was about the same. Nothing mentions this cost.
- **`run DIR < file >> file` never ends.** It answers its own answers with errors, and had written
  9 MB when I stopped it after 2 s.
- **A copy made with hard links isn't a backup.** After `cp -al fleet copy`, a `release` in `fleet`
  ended the booking in `copy` too.

### What I tried
- 1,917 failures and kills of the built program, injected with `strace` at its file calls during
  `assign`, `run` and `checkpoint`, on clean, torn and long journals. Each `assign` was whole or not
  made, each answered one was kept, and a second `run` that stayed open agreed with the file.
- Restoring a backup under an open `run` with its times and extended attributes (`cp -p`, `cp -a`,
  `tar --xattrs`), and by `cat` and `truncate`. The `run` noticed each time.
- Speed with cars in order along a road, in grids, in depots and with patterned ids, at five page
  sizes, through removals in either order, `assign`s and churn. Nothing took more than about 3 s.
- Feeds of 200,000 cars with pauses, mixed units of time, cars that fall silent, wild positions and
  many cars with no fix. The slowest rounds took 8 times as long as usual, which led to bug 1.
- A `near`, and a second `run` that books, beside an ordinary feed at full speed. Nearly all waited
  under a second, and the longest 2.6 s, with a million cars.
- A minute of feed at full speed, with steady memory and open files. `simulate` with no cars, the
  lowest seed and 200,000 seconds. Folder names with `..` after a link, `/./` and bytes that aren't
  UTF-8, and a DIR/index that's another program's file or a folder. If it's a named pipe, `near` and
  `checkpoint` wait for its writer.

I didn't try real power cuts or other users' permissions, and didn't check README.md's proved section
again.
