// These tests run the real main on a simulated machine.
import random
import server/scenarios {
  CommandResult, becomes_true, read_file_bytes, run_command, start_command, write_file,
}
import ./areas { Circle }
import ./page_file
import ./samples { Model, any_change }

// Runs the commands on a machine that has an empty index, with small pages, in the folder db.
fn with_index(scene: fn()) {
  scenarios.run(main, autostart: false, () => {
    expect run_command("init db --page-size 256") == CommandResult {}
    scene()
  })
}

fn printed(stdout: Str, exit_code: Int = 0) -> CommandResult { CommandResult { exit_code, stdout } }

fn refused(exit_code: Int, message: Str) -> CommandResult {
  CommandResult { exit_code, stderr: "cars: {message}\n" }
}

test "a car is found where it will be, and not where it was" with scenarios {
  with_index(() => {
    expect run_command("report db 7 1000 5000 3000 10 -5") == printed("ok\n")
    expect run_command("report db 3 1000 6200 2500 0 0") == printed("ok\n")
    expect run_command("near db 1120 6200 2400 100")
      == printed("found 2\n3 6200 2500\n7 6200 2400\n")
    expect run_command("near db 1120 6200 2400 99") == printed("found 1\n7 6200 2400\n")
    expect run_command("near db 1120 5000 3000 500") == printed("found 0\n")
    expect run_command("within db 1000 5000 4000 -10 3000") == printed("found 1\n7 5000 3000\n")
  })
}

test "a report replaces the car's entry unless it's older, and a removal ends it" with scenarios {
  with_index(() => {
    expect run_command("report db 7 10 1 1 0 0") == printed("ok\n")
    expect run_command("report db 7 10 2 2 0 0") == printed("ok\n")
    expect run_command("report db 7 9 3 3 0 0") == printed("stale\n", exit_code: 1)
    expect run_command("near db 10 0 0 9") == printed("found 1\n7 2 2\n")
    expect run_command("remove db 7") == printed("ok\n")
    expect run_command("remove db 7") == printed("missing\n", exit_code: 1)
    expect run_command("near db 10 0 0 9") == printed("found 0\n")
  })
}

// At time 220, cars 2 and 3 are both 100 from the origin, and cars 6 and 0 are a little further.
// Car 1 is 500 away and car 5 is 501. Car 4 is the nearest, but its report is old.
const seven_reports = """
  report 1 100 300 400 0 0
  report 3 100 0 100 0 0
  report 2 100 -1300 0 10 0
  report 4 40 1 1 0 0
  report 5 100 0 -501 0 0
  report 0 100 99 15 0 0
  report 6 100 100 1 0 0

  """

// A request, its answer, and the exit code that it has as a single command.
type Exchange = (Str, Str, Int)

// Sends the requests as single commands, or else all through one `run`.
fn expect_answers(singly: Bool, exchanges: [Exchange]) {
  if singly {
    for (request, answer, exit_code) in exchanges {
      (name, some(numbers)) = request.cut(' ') else panic("a request has numbers")
      expect run_command("{name} db {numbers}") == printed("{answer}\n", exit_code)
    }
  } else {
    input = exchanges.map(exchange => "{exchange.0}\n").join("")
    expect run_command("run db", input: input)
      == printed(exchanges.map(exchange => "{exchange.1}\n").join(""))
  }
}

test "nearest lists the cars that have reported lately, by exact distance and then by id"
    with scenarios {
  with_index(() => {
    expect run_command("run db", input: seven_reports) == printed("ok\n".repeat(7))
    expect_answers(each(false, true), [
      (
        "nearest 220 0 0 500 0 10",
        "found 6\n4 1 1 2\n2 -100 0 100\n3 0 100 100\n6 100 1 101\n0 99 15 101\n1 300 400 500",
        0,
      ),
      ("nearest 220 0 0 500 40 1", "found 1\n4 1 1 2", 0),
      ("nearest 220 0 0 500 41 1", "found 1\n2 -100 0 100", 0),
      ("nearest 220 300 400 0 0 1000000000", "found 1\n1 300 400 0", 0),
      ("nearest 220 0 0 1000000000 101 5", "found 0", 0),
    ])
  })
}

test "a car is kept for its pickup, through reports and removals, until it's released"
    with scenarios {
  with_index(() => {
    singly = each(false, true)
    _ = run_command("run db", input: seven_reports)
    expect_answers(singly, [
      ("book 900 220 0 0 500 100", "booked 2", 0),
      ("book 901 220 0 0 500 100", "booked 3", 0),
      ("book 900 999 5000 5000 0 0", "booked 2", 0),
      ("book 902 220 0 0 100 100", "none", 1),
      ("near 220 0 0 100", "found 1\n4 1 1", 0),
      ("report 2 110 -1100 0 10 0", "ok", 0),
      ("report 2 105 0 0 0 0", "stale", 1),
      ("where 2 230", "booked 900 100 0", 0),
      ("remove 3", "ok", 0),
      ("where 3 220", "missing", 1),
      ("report 3 90 0 50 0 0", "ok", 0),
      ("where 3 220", "booked 901 0 50", 0),
      ("within 220 -100 -100 100 100", "found 3\n0 99 15\n4 1 1\n6 100 1", 0),
      ("where 6 220", "free 100 1", 0),
    ])

    expect run_command("checkpoint db") == CommandResult {}
    expect_answers(true, [
      (
        "nearest 220 0 0 1000000000 50 4",
        "found 4\n6 100 1 101\n0 99 15 101\n1 300 400 500\n5 0 -501 501",
        0,
      ),
      ("book 902 220 0 0 100 50", "none", 1),
    ])

    expect_answers(singly, [
      ("release 902", "missing", 1),
      ("release 900", "ok", 0),
      ("release 900", "missing", 1),
      ("nearest 220 0 0 50 0 9", "found 2\n2 0 0 0\n4 1 1 2", 0),
      ("book 900 220 300 400 1000 100", "booked 1", 0),
      ("book 902 220 0 0 100 100", "booked 2", 0),
      ("remove 3", "ok", 0),
      ("book 901 220 0 0 500 0", "booked 3", 0),
      ("release 901", "ok", 0),
      ("near 220 0 50 10", "found 0", 0),
      ("report 3 200 0 50 0 0", "ok", 0),
      ("where 3 220", "free 0 50", 0),
      ("book 901 220 0 0 500 200", "booked 3", 0),
    ])
  })
}

test "a pickup gets the car that dispatch names, and its other car is released" with scenarios {
  with_index(() => {
    (singly, last) = (each(false, true), Int.max_value())
    expect_answers(singly, [
      ("report 1 100 30 40 0 0", "ok", 0),
      ("report 2 100 -1300 0 10 0", "ok", 0),
      ("report 3 5 900000 0 0 1", "ok", 0),
      ("report 4 100 0 200 0 0", "ok", 0),
      ("report {last} 100 0 -300 0 0", "ok", 0),
      ("book 900 220 0 0 500 100", "booked 1", 0),
      ("nearest 220 0 0 500 100 1", "found 1\n2 -100 0 100", 0),
      ("assign 900 2", "booked 2", 0),
      ("where 1 220", "free 30 40", 0),
      ("where 2 220", "booked 900 -100 0", 0),
      ("near 220 0 0 200", "found 2\n1 30 40\n4 0 200", 0),
      ("book 900 220 0 0 500 100", "booked 2", 0),
      ("assign 900 2", "booked 2", 0),
    ])

    expect_answers(true, [("assign 901 3", "booked 3", 0), ("assign 900 77", "none", 1)])
    expect_answers(singly, [
      ("where 2 230", "booked 900 0 0", 0),
      ("where 3 105", "booked 901 900000 100", 0),
      ("assign 902 77", "none", 1),
      ("release 902", "missing", 1),
      ("report 2 110 -1100 5 10 0", "ok", 0),
      ("assign 900 4", "booked 4", 0),
      ("nearest 220 0 0 500 110 5", "found 1\n2 0 5 5", 0),
      ("remove 3", "ok", 0),
      ("assign 901 3", "booked 3", 0),
      ("assign 901 1", "booked 1", 0),
      ("where 3 220", "missing", 1),
      ("assign 901 3", "none", 1),
      ("assign {last} {last}", "booked {last}", 0),
      ("assign 0 2", "booked 2", 0),
      ("assign 0 2", "booked 2", 0),
      ("release 0", "ok", 0),
      ("release 0", "missing", 1),
    ])

    expect run_command("checkpoint db") == CommandResult {}
    expect_answers(singly, [
      ("within 220 -1000000 -1000000 1000000 1000000", "found 1\n2 0 5", 0),
      ("where 1 220", "booked 901 30 40", 0),
      ("where 4 220", "booked 900 0 200", 0),
      ("where {last} 0", "booked {last} 0 -300", 0),
      ("report 3 200 7 7 0 0", "ok", 0),
      ("where 3 220", "free 7 7", 0),
      ("release 900", "ok", 0),
      ("assign 901 4", "booked 4", 0),
      ("near 220 0 0 500", "found 3\n1 30 40\n2 0 5\n3 7 7", 0),
      ("book 900 220 30 40 0 0", "booked 1", 0),
    ])

    expect run_command("check db").stdout.ends_with("bookings 3\n")
  })
}

test "an assign doesn't take another pickup's car, and a refused or repeated one writes nothing"
    with scenarios {
  with_index(() => {
    input = "{seven_reports}book 900 220 0 0 500 0\nassign 901 2\nassign 902 3\nremove 3\n"
    _ = run_command("run db", input: input)
    file = read_file_bytes("db/index")
    expect_answers(each(false, true), [
      ("assign 901 4", "none", 1),
      ("assign 903 2", "none", 1),
      ("assign 901 3", "none", 1),
      ("assign 901 77", "none", 1),
      ("assign 900 4", "booked 4", 0),
      ("assign 902 3", "booked 3", 0),
      ("where 4 220", "booked 900 1 1", 0),
      ("where 2 220", "booked 901 -100 0", 0),
    ])

    expect read_file_bytes("db/index") == file
  })
}

test "asking again for a pickup's car, or finding none, writes nothing" with scenarios {
  with_index(() => {
    pickup = Int.max_value()
    _ = run_command("run db", input: "{seven_reports}book {pickup} 220 0 0 500 0\n")
    file = read_file_bytes("db/index")
    expect_answers(each(false, true), [
      ("book {pickup} 0 9 9 0 9999", "booked 4", 0),
      ("book 0 220 0 0 2 0", "none", 1),
      ("release 0", "missing", 1),
      ("where 4 0", "booked {pickup} 1 1", 0),
    ])

    expect read_file_bytes("db/index") == file
  })
}

test "check counts every entry and every booking" with scenarios {
  with_index(() => {
    input = "{seven_reports}book 1 220 0 0 500 0\nbook 2 220 0 0 500 0\nremove 4\n"
    _ = run_command("run db", input: input)
    expect run_command("check db")
      == printed("cars 6\npages 1\nheight 1\njournal 10 clean\nbookings 2\n")
    expect run_command("checkpoint db") == CommandResult {}
    expect run_command("check db")
      == printed("cars 6\npages 1\nheight 1\njournal 0 clean\nbookings 2\n")
  })
}

test "one car's clock being far ahead doesn't hold up the others" with scenarios {
  with_index(() => {
    expect run_command("report db 1 4000000000000 0 0 1000000 0") == printed("ok\n")
    expect run_command("report db 2 10 0 0 1 1") == printed("ok\n")
    expect run_command("near db 13 0 0 9") == printed("found 1\n2 3 3\n")
  })
}

test "reports after a night, and from wrong clocks, are kept and answered like any others"
    with scenarios {
  with_index(() => {
    evening = List.filled_by(24, i => "report {i + 1} 0 {100 * (i + 1)} 0 1 0\n").join("")
    morning = List.filled_by(8, i => "report {i + 1} 28800 {100 * (i + 1)} 50 0 1\n").join("")
    expect run_command("run db", input: "{evening}assign 900 7\n{morning}")
      == printed("{"ok\n".repeat(24)}booked 7\n{"ok\n".repeat(8)}")

    singly = each(false, true)
    expect_answers(singly, [
      ("near 28920 700 170 100", "found 2\n6 600 170\n8 800 170", 0),
      ("within 28920 29820 0 30020 0", "found 3\n9 29820 0\n10 29920 0\n11 30020 0", 0),
      ("where 7 28920", "booked 900 700 170", 0),
      ("book 901 28920 29820 170 50000 28800", "booked 8", 0),
      ("report 999999 4000000000 100 100 0 0", "ok", 0),
      ("report 500 0 -28620 170 1 0", "ok", 0),
      ("remove 1", "ok", 0),
      ("remove 2", "ok", 0),
      ("remove 9", "ok", 0),
      ("remove 9", "missing", 1),
      ("report 999999 28900 0 0 0 0", "stale", 1),
      ("report 500 0 -28610 170 1 0", "ok", 0),
      ("near 28920 200 170 130", "found 3\n3 300 170\n500 310 170\n999999 100 100", 0),
      ("nearest 28920 310 170 100 0 3", "found 3\n500 310 170 0\n3 300 170 10\n4 400 170 90", 0),
      ("nearest 28920 310 170 100 28800 3", "found 2\n3 300 170 10\n4 400 170 90", 0),
      ("near 0 1000 0 100", "found 2\n10 1000 0\n11 1100 0", 0),
    ])

    expect run_command("checkpoint db") == CommandResult {}
    expect_answers(singly, [("remove 999999", "ok", 0)])
    for pickup in 1..=5 {
      expect_answers(singly, [("book {pickup} 29120 0 0 50000 29000", "none", 1)])
    }

    expect_answers(singly, [
      ("report 24 29000 0 0 3 4", "ok", 0),
      ("book 1 29120 0 0 50000 29000", "booked 24", 0),
      ("book 2 29120 0 0 50000 29000", "none", 1),
      ("where 24 29120", "booked 1 360 480", 0),
      ("where 8 29120", "booked 901 800 370", 0),
      ("assign 901 7", "none", 1),
      (
        "within 28920 0 0 900 200",
        "found 5\n3 300 170\n4 400 170\n5 500 170\n6 600 170\n500 310 170",
        0,
      ),
    ])
  })
}

test "numbers out of range and wrong folders are refused" with scenarios {
  with_index(() => {
    for command in [
      "report db 1 0 1000000001 0 0 0",
      "report db 1 -1 0 0 0 0",
      "near db 0 0 0 -1",
      "nearest db 220 0 0 500 0 0",
      "nearest db 220 0 0 500 0 1000000001",
      "nearest db 220 0 0 500 -1 1",
      "book db -1 0 0 0 0 0",
      "book db 1 0 0 0 0 4000000000001",
      "assign db -1 0",
      "assign db 0 -1",
      "assign db 900 9223372036854775808",
      "release db 9223372036854775808",
      "where db 1 -1",
    ] {
      expect run_command(command).exit_code == 2
    }

    expect run_command("init db") == refused(2, "there's already an index here")
    folder = each("other", ".", "db/index")
    expect run_command(each("remove {folder} 1", "near {folder} 0 0 0 1"))
      == refused(2, "there's no index here (`init` makes one)")
  })
}

test "a folder can be named in any of the usual ways" with scenarios {
  scenarios.run(main, autostart: false, () => {
    folder = each("db", "db/", "./db", "db/.", "db/./", ".")
    expect run_command("init {folder}") == CommandResult {}
    expect run_command("report {folder} 7 0 1 1 0 0") == printed("ok\n")
    expect run_command("checkpoint {folder}") == CommandResult {}
    expect run_command("near {folder} 0 0 0 9") == printed("found 1\n7 1 1\n")
  })
}

test "an index keeps the options that it was made with" with scenarios {
  scenarios.run(main, autostart: false, () => {
    (options, layout) = each(
      ("", Layout { page_size: 4096, horizon: 120 }),
      (" --horizon 30 --page-size 512", Layout { page_size: 512, horizon: 30 }),
    )

    for command in ["init db{options}", "checkpoint db"] {
      expect run_command(command) == CommandResult {}
      file = read_file_bytes("db/index") else panic("init made it")
      expect page_file.read_header(file[..page_file.min_header_bytes])?.layout == layout
    }
  })
}

test "a damaged index is refused, and left as it is" with scenarios {
  with_index(() => {
    _ = run_command("report db 7 10 1 1 0 0")
    var file = read_file_bytes("db/index") else panic("init made it")
    (at, near) = each((20, 0), (300, 256), (540, 512))
    file[at] ^= 1
    write_file("db/index", file)
    for command in [
      "near db 10 0 0 9",
      "nearest db 10 0 0 9 0 1",
      "where db 7 10",
      "remove db 7",
      "book db 1 10 0 0 9 0",
      "assign db 1 7",
      "release db 1",
      "run db",
      "check db",
      "checkpoint db",
    ] {
      expect run_command(command) == refused(4, "the index is damaged near byte {near}")
    }

    expect read_file_bytes("db/index") == file
  })
}

test "someone else's file named index is refused, and left as it is" with scenarios {
  scenarios.run(main, autostart: false, () => {
    notes = "These are someone's notes, and no index.\n"
    write_file("fleet/index", notes)
    expect run_command("report fleet 1 0 0 0 0 0") == refused(4, "the index is damaged near byte 0")
    expect read_file_bytes("fleet/index") == notes.bytes
  })
}

test "a copy that skipped a block, or lost or gained a byte, is refused and left as it is"
    with scenarios {
  scenarios.run(main, autostart: false, () => {
    _ = run_command("init db")
    _ = run_command("run db", input: run_command("simulate --cars 1000 --seconds 5").stdout)
    expect_answers(true, [("assign 900 7", "booked 7", 0), ("assign 901 8", "booked 8", 0)])

    whole = read_file_bytes("db/index") else panic("init made it")
    (lost, gained) = each((4096, ""), (1, ""), (0, "?"))
    file = concat([whole[..12_288], gained, whole[12_288 + lost..]])
    write_file("db/index", file)
    for command in ["check db", "near db 9 0 0 9", "report db 7 9 0 0 0 0", "assign db 902 7"] {
      expect run_command(command) == refused(4, "the index is damaged near byte 8192")
    }

    expect read_file_bytes("db/index") == file
  })
}

test "simulate prints requests, and the same ones for the same seed" with scenarios {
  with_index(() => {
    lines = run_command("simulate --cars 10 --seconds 5").stdout
    expect lines.lines().size == 10
      and lines.lines().all(line => requests.parse(line) is :update(:change(_)))
    expect run_command("simulate --cars 10 --seconds 5 --seed 1") == printed(lines)
    expect run_command("simulate --cars 10 --seconds 5 --seed 2") != printed(lines)
  })
}

test "run answers each line in order, and goes on after a bad one" with scenarios {
  with_index(() => {
    input = "report 7 0 0 0 1 2\nnear 5 5 10 0\nremove x\nremove 8\nwithin 0 1 1 2 2\nremove 7"
    expect run_command("run db", input: input) == printed(
      """
        ok
        found 1
        7 5 10
        error line 3: expected whole numbers that fit in 64 bits
        missing
        found 0
        error line 6: the line has no newline, so it may have been cut short

        """,
      exit_code: 1,
    )
    expect run_command("near db 0 0 0 0") == printed("found 1\n7 0 0\n")
  })
}

test "run takes the largest numbers and any spacing, and numbers bad lines as they stand"
    with scenarios {
  scenarios.run(main, autostart: false, () => {
    expect run_command("near fleet 0 0 0 1")
      == refused(2, "there's no index here (`init` makes one)")
    expect run_command("init fleet --horizon 0") == CommandResult {}

    lines = [
      "report 1 4000000000000 1000000000 -1000000000 -1000000 1000000",
      "report 2 100 10 20 3 -2\r",
      "",
      " report  2\t100 40 20 3 -2",
      "report 3 100 0 0 1000001 0",
      "assign 5",
      "fly 1",
      "report 4 90 0 0 0 0",
      "assign 5 4",
      "remove 4",
      "where 2 90",
      "remove 2",
    ]

    expect run_command("run fleet", input: lines.join("\n")) == printed(
      """
        ok
        ok
        ok
        error line 5: VX and VY must be -1000000 to 1000000
        error line 6: expected assign PICKUP CAR
        error line 7: expected report, remove, near, within, nearest, book, assign, release or where
        ok
        booked 4
        ok
        free 10 40
        error line 12: the line has no newline, so it may have been cut short

        """,
      exit_code: 1,
    )

    expect run_command("init fleet") == refused(2, "there's already an index here")
    expect run_command("check fleet")
      == printed("cars 2\npages 1\nheight 1\njournal 6 clean\nbookings 1\n")
    expect run_command("where fleet 1 0")
      == printed("free 4000000001000000000 -4000000001000000000\n")
    expect run_command("within fleet 90 10 50 -5 40") == printed("found 1\n2 10 40\n")
  })
}

test "run prints what a check of every car would" (seed: u32) with scenarios {
  var rng = random.new(seed), model = Model(), input = "", expected = ""
  for now in 0..150 {
    change = any_change(edit rng, 60, now / 10)
    input.add(requests.line_for(change))
    expected.add("{model.apply(change).name}\n")

    (time, x, y) = (rng.below(30), rng.between(-60, 60), rng.between(-60, 60))
    input.add("near {time} {x} {y} 40\n")
    found = model.search(Query { area: :circle(Circle { x, y, radius: 40 }), time })
    expected.add("found {found.size}\n")
    for car in found {
      elapsed = time - car.time
      expected.add("{car.id} {car.x + car.vx * elapsed} {car.y + car.vy * elapsed}\n")
    }
  }

  with_index(() => expect run_command("run db", input: input) == printed(expected))
}

test "run answers as lines arrive, and sees what other commands do meanwhile" with scenarios {
  with_index(() => {
    running = start_command("run db")
    running.type_text("report 1 0 0 0 0 0\n")
    expect becomes_true(1s, () => running.stdout() == "ok\n")

    for command in ["report db 2 0 5 5 0 0", "checkpoint db", "remove db 1"] {
      expect run_command(command).exit_code == 0
    }

    running.type_text("near 0 0 0 9\n")
    running.close_input()
    expect running.wait_for_exit(1s) == 0 and running.stdout() == "ok\nfound 1\n2 5 5\n"
  })
}

test "check counts the cars, the pages and the journal" with scenarios {
  with_index(() => {
    _ = run_command("run db", input: run_command("simulate --cars 8 --seconds 5").stdout)
    expect run_command("check db")
      == printed("cars 8\npages 1\nheight 1\njournal 8 clean\nbookings 0\n")

    file = read_file_bytes("db/index") else panic("init made it")
    write_file("db/index", file[..file.size - 1])
    expect run_command("check db")
      == printed("cars 8\npages 1\nheight 1\njournal 8 unfinished\nbookings 0\n")

    expect run_command("checkpoint db") == CommandResult {}
    expect run_command("check db")
      == printed("cars 8\npages 3\nheight 2\njournal 0 clean\nbookings 0\n")
  })
}
