// Kills, power cuts, failing disks and commands that overlap, tried on the real main.
import io
import sim
import tasks
import server/scenarios {
  CommandResult, check_all_or_nothing, check_concurrent, power_loss, read_file_bytes, run_command,
  start_command, write_file,
}
import ./journal
import ./main as program
import ./page_file

const list_all = "near db 0 0 0 1000000"
const move_car = "report db 3 5 900 900 0 0"
const checkpoint = "checkpoint db"

// These show which cars are free, and who has those that the tests book.
const list_bookings: List<Text> = [list_all, "where db 0 0", "where db 14 0", "where db 1 0"]

// How the index stands before the command that's tried.
type Start = short_journal | long_journal | torn_journal

// Cars 0 to 13 are in the pages, on two levels, and car 14 is in the journal.
fn with_fleet(start: Start, scene: fn()) {
  scenarios.run(program.main, autostart: false, () => {
    for command in ["init db --page-size 256", "run db", checkpoint, "report db 14 0 5 5 0 0"] {
      reports = List.filled_by(14, id => "report {id} 0 {10 * id} 0 1 0\n").join("")
      expect run_command(command, input: reports).exit_code == 0
    }

    match start {
      :short_journal => {}
      :long_journal => _ = run_command("run db", input: "report 14 0 5 5 0 0\n".repeat(2000))
      :torn_journal => tear_journal()
    }

    scene()
  })
}

fn tear_journal() {
  file = read_file_bytes("db/index") else panic("init made it")
  write_file("db/index", concat([file, "half of a batch"]))
}

// Pickup 100 has car 0 in the checkpoint, and pickup 101 has car 14 in the journal. Car 1 is the
// next nearest to the origin.
fn with_bookings(is_torn: Bool, scene: fn()) {
  with_fleet(:short_journal, () => {
    for command in ["book db 100 0 0 0 999 0", checkpoint, "book db 101 0 0 0 999 0"] {
      expect run_command(command).exit_code == 0
    }

    if is_torn { tear_journal() }
    scene()
  })
}

fn try_every_fault(start: Start, arguments: Str, input: Str) {
  // The file has a random salt, so it's compared by what a query finds in it.
  with_fleet(start, () => {
    check_all_or_nothing(arguments, input: input, reads: [list_all], ignored_files: ["db/index"])
    expect run_command("check db").exit_code == 0
  })
}

test "whatever fails, each car has its old entry or its new one" with scenarios {
  set_time_limit(120s)
  (arguments, input) = each(
    (move_car, ""),
    ("report db 20 5 7 7 0 0", ""),
    ("run db", "report 3 6 50 50 0 0\nreport 14 6 1 1 0 0\n"),
    (checkpoint, ""),
  )

  try_every_fault(:short_journal, arguments, input)
}

test "whatever fails, a removal is made or it isn't" with scenarios {
  try_every_fault(:short_journal, "run db", "remove 3\nremove 14\n")
}

test "whatever fails while a torn journal is mended, nothing else is lost" with scenarios {
  try_every_fault(:torn_journal, move_car, "")
}

test "whatever fails while a long journal is folded in, nothing is lost" with scenarios {
  set_time_limit(120s)
  try_every_fault(:long_journal, move_car, "")
}

test "whatever fails, there's an empty index or none" with scenarios {
  scenarios.run(program.main, autostart: false, () => {
    _ = simulate(() => run_command("init db"))
    _ = run_command("init db")
    power_loss()
    expect run_command(list_all) == CommandResult { stdout: "found 0\n" }
  })
}

test "every ok survives, through a fault, more work and a power cut" with scenarios {
  with_fleet(each(Start.short_journal, :torn_journal), () => {
    answers = simulate(() => [3, 4].map(id => run_command("report db {id} 5 900 900 0 0").stdout))
    expect run_command("report db 5 5 900 900 0 0").stdout == "ok\n"
    power_loss()

    cars = run_command(list_all).stdout.lines().map(line => "{line}")
    expect cars.size == 16 and cars[6] == "5 900 900"
    for at, id in [3, 4] {
      expect cars[id + 1] == "{id} 900 900"
        or (answers[at] == "" and cars[id + 1] == "{id} {10 * id} 0")
    }

    expect run_command("check db").stdout.starts_with("cars 15\n")
  })
}

test "whatever fails, a booking or a release is made or it isn't, and the others stand"
    with scenarios {
  set_time_limit(120s)
  (arguments, input) = each(
    ("book db 102 0 0 0 999 0", ""),
    ("run db", "release 100\nreport 14 6 1 1 0 0\n"),
    (checkpoint, ""),
  )

  with_bookings(is_torn: false, () => {
    check_all_or_nothing(arguments, input: input, reads: list_bookings, ignored_files: ["db/index"])
    expect run_command("check db").exit_code == 0
  })
}

test "a booking and a release that are sent until they're answered survive a power cut"
    with scenarios {
  set_time_limit(120s)
  with_bookings(is_torn: each(false, true), () => {
    (book, release) = ("book db 102 0 0 0 999 0", "release db 100")
    booked = simulate(() => run_command(book).stdout)
    expect (if booked == "" { run_command(book).stdout } else { booked }) == "booked 1\n"
    power_loss()

    if simulate(() => run_command(release).stdout) != "ok\n" {
      expect run_command(release).stdout is "ok\n" | "missing\n"
    }

    power_loss()
    expect run_command("run db", input: "where 0 0\nwhere 14 0\nwhere 1 0\n").stdout
      == "free 0 0\nbooked 101 5 5\nbooked 102 10 0\n"
    expect run_command("check db").stdout.ends_with("bookings 2\n")
  })
}

test "a booking or a release that overlaps another command acts as if they took turns"
    with scenarios {
  set_time_limit(120s)
  (book, release) = ("book db 102 0 0 0 999 0", "release db 100")
  (first, second) = each(
    (book, "book db 103 0 0 0 999 0"),    // Two pickups want the same car.
    (book, "book db 102 0 130 0 999 0"),  // One pickup is asked for from two places.
    (book, release),
    (book, "remove db 1"),
    (release, release),
    (checkpoint, book),
    (checkpoint, release),
    ("nearest db 0 0 0 999 0 2", book),
    ("where db 0 0", release),
  )

  with_bookings(is_torn: false, () => check_concurrent(first, second, reads: list_bookings))
}

test "whatever fails, an assign has released one car and booked the other, or done neither"
    with scenarios {
  set_time_limit(120s)
  (arguments, input) = each(("assign db 100 1", ""), ("run db", "assign 101 1\n"))
  with_bookings(is_torn: each(false, true), () => {
    check_all_or_nothing(arguments, input: input, reads: list_bookings, ignored_files: ["db/index"])
    expect run_command("check db").stdout.ends_with("bookings 2\n")
  })
}

test "an assign that's sent until it's answered survives a power cut and a checkpoint"
    with scenarios {
  set_time_limit(120s)
  with_bookings(is_torn: each(false, true), () => {
    assign = "assign db 100 1"
    booked = simulate(() => run_command(assign).stdout)
    expect (if booked == "" { run_command(assign).stdout } else { booked }) == "booked 1\n"
    for _ in 0..2 {
      power_loss()
      expect run_command("run db", input: "where 0 0\nwhere 14 0\nwhere 1 0\n").stdout
        == "free 0 0\nbooked 101 5 5\nbooked 100 10 0\n"
      expect run_command(checkpoint) == CommandResult {}
    }
  })
}

test "an assign that overlaps another command acts as if they took turns" with scenarios {
  set_time_limit(120s)
  other = each(
    "assign db 101 1",  // Another pickup wants the same car,
    "assign db 101 0",  // or the one that's being released.
    "assign db 100 2",
    "book db 102 0 0 0 999 0",
    "release db 100",
    "remove db 1",
    checkpoint,
    list_all,
  )

  with_bookings(is_torn: false, () => {
    check_concurrent("assign db 100 1", other, reads: list_bookings)
  })
}

table Overlapping | arguments: Str {
  move            | move_car
  move_later      | "report db 3 6 800 800 0 0"
  remove          | "remove db 3"
  checkpoint      | checkpoint
  query           | list_all
}

test "two commands at once act as if one ran after the other" (
  start_torn: Bool,
  first: Overlapping,
  second: Overlapping,
) with scenarios {
  set_time_limit(120s)
  with_fleet(if start_torn { :torn_journal } else { :short_journal }, () => {
    check_concurrent(first.arguments, second.arguments, reads: [list_all])
  })
}

// The test above draws its pairs. These are the ones that only the folder's lock keeps apart.
test "a checkpoint doesn't lose a report that's made meanwhile" with scenarios {
  (first, second) = each((move_car, checkpoint), (checkpoint, move_car))
  with_fleet(:short_journal, () => check_concurrent(first, second, reads: [list_all]))
}

test "of two inits at once, only one makes the index" with scenarios {
  scenarios.run(program.main, autostart: false, () => {
    check_concurrent("init db", "init db", reads: [list_all])
  })
}

// Acts as a writer whose sync is slow and then fails, so that its batch is cut off again. It does
// nothing if it would have to wait for its turn.
fn remove_and_take_back() {
  _lock = io.lock("db/", 0s) catch io.Error { reason: :busy, .. } { return }
  var log = io.open_appender("db/index")
  file = log.file.read_all()
  header = page_file.read_header(file[..page_file.min_header_bytes]) else panic("init made it")
  log.add(journal.batch(header.salt, file.size, [:missing(3)]))
  _ = tasks.sleep(2s)
  log.cut_to(file.size)
}

test "a reader never sees a change that's taken back, wherever it's held up" with scenarios {
  with_fleet(:short_journal, () => {
    (reader, operation) = (each(list_all, "check db", "where db 3 0"), each(1..=30))
    undisturbed = run_command(reader)

    // The reader goes on after a second, when the writer is halfway through its turn.
    (result, writer) = sim.pause_at_file_operation(
      operation,
      1s,
      () => run_command(reader),
      _ => remove_and_take_back() catch e { panic("{e}") },
    )

    expect result == undisturbed
    if operation == 1 { expect writer is not none }
    if operation == 30 { expect writer is none }  // So no operation was left out.
  })
}

test "a writer waits for a reader to finish" with scenarios {
  with_fleet(:short_journal, () => {
    (writer, exit_code) = each((move_car, 0), (checkpoint, 0), ("init db", 2))
    before = read_file_bytes("db/index")
    reader = io.lock("db/", shared: true)
    running = start_command(writer)
    expect running.wait_for_exit(1s) is none and read_file_bytes("db/index") == before

    _ = take reader
    expect running.wait_for_exit(1s) == exit_code
  })
}

test "a writer doesn't bring back an index that was deleted while it waited" with scenarios {
  with_fleet(:short_journal, () => {
    holder = io.lock("db/")
    running = start_command(move_car)
    expect running.wait_for_exit(1s) is none
    io.remove("db/index")

    _ = take holder
    expect running.wait_for_exit(1s) is not none
    expect run_command("init db") == CommandResult {}
  })
}

// What someone who holds the folder's lock may do to the file by hand.
type ByHand = delete | restore | spoil

// Runs a command after that, and returns its exit code, its output and what `check` then says.
fn outcome_after(by_hand: ByHand, command: Str, starts_early: Bool) -> (Int?, Text, CommandResult) {
  backup = read_file_bytes("db/index") else panic("init made it")
  expect run_command("remove db 3").exit_code == 0

  holder = io.lock("db/")
  waiting = if starts_early { some(start_command(command, piped_input: "")) } else { none }
  _ = tasks.sleep(1s)
  match by_hand {
    :delete => io.remove("db/index")
    :restore => write_file("db/index", backup)
    :spoil => write_file("db/index", "spoiled")
  }

  _ = take holder
  running = waiting else start_command(command, piped_input: "")
  outcome = (running.wait_for_exit(1s), running.stdout(), run_command("check db"))
  write_file("db/index", backup)
  outcome
}

test "a command that had to wait does just what one that started afterward would" with scenarios {
  with_fleet(:short_journal, () => {
    command = each(move_car, "run db", checkpoint, "check db", "init db", list_all)
    by_hand = each(ByHand.all)
    waited = outcome_after(by_hand, command, starts_early: true)
    expect waited.0 is not none and waited == outcome_after(by_hand, command, starts_early: false)
  })
}
