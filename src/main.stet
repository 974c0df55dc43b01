// The `cars` command, which drives an index of moving cars.
import cli
import io
import ./answers
import ./areas { Area, Circle, Query, Radius }
import ./bookings { PickupId }
import ./cars { Car, CarId, Coordinate, Speed, Time }
import ./draft { Draft, Reply, Update }
import ./index_file
import ./layout { Layout, PageSize }
import ./locking
import ./nearest { Count, Nearest }
import ./records { Damaged }
import ./requests
import ./session
import ./snapshot
import ./store { Store }
import ./summary
import ./traffic

// The index's file only changes in the ways that are proved, and `init` makes its folder.
claim never uses files except [
  files.read,
  locking.wait_for,
  io.make_folders,
  io.sync_parent,
  io.open_appender,
  io.write_stdout,
  index_file.write_checkpoint,
  store.Loaded.rewrite_mark,
  store.Loaded.commit,
  io.Appender.into_bookmark,
]

// Keeps an index of moving cars, and says where they're expected to be.
type Command =
  // make an empty index in a folder
  | init(dir: cli.File, Init)
  // record where a car was at a time, and its velocity
  | report(
    dir: cli.File,
    car: CarId,
    time: Time,
    x: Coordinate,
    y: Coordinate,
    vx: Speed,
    vy: Speed,
  )
  // take out a car's entry
  | remove(dir: cli.File, car: CarId)
  // list the free cars expected in a circle at a time
  | near(dir: cli.File, time: Time, x: Coordinate, y: Coordinate, radius: Radius)
  // list the free cars expected between two corners at a time
  | within(
    dir: cli.File,
    time: Time,
    x1: Coordinate,
    y1: Coordinate,
    x2: Coordinate,
    y2: Coordinate,
  )
  // list the nearest free cars in a circle that have reported since a time
  | nearest(
    dir: cli.File,
    time: Time,
    x: Coordinate,
    y: Coordinate,
    radius: Radius,
    since: Time,
    count: Count,
  )
  // keep the nearest of those cars for a pickup
  | book(
    dir: cli.File,
    pickup: PickupId,
    time: Time,
    x: Coordinate,
    y: Coordinate,
    radius: Radius,
    since: Time,
  )
  // keep a named car for a pickup, in place of any that it had
  | assign(dir: cli.File, pickup: PickupId, car: CarId)
  // end a pickup's booking
  | release(dir: cli.File, pickup: PickupId)
  // say where a car is expected at a time, and whether it's booked
  | where(dir: cli.File, car: CarId, time: Time)
  // answer the requests from report to where, without DIR, from standard input
  | run(dir: cli.File)
  // read the whole index, and say whether it's sound
  | check(dir: cli.File)
  // fold the journal into the pages now
  | checkpoint(dir: cli.File)
  // print the requests of a made-up fleet, in metres and seconds
  | simulate(Simulate)

data Init {
  horizon: Time = 120,         // how far ahead queries usually look
  page_size: PageSize = 4096,  // in bytes
}

data Simulate {
  cars: FleetSize = 1000,
  seconds: Time = 60,
  seed: Int = 1,  // the same seed gives the same traffic
}

type FleetSize = Int where 0 <= it <= 100_000_000

Command is cli.Cli

fn main() -> u8 {
  claim every perform(_) returned code { result == code }

  command = cli.read<Command>("cars") catch e { return cli.report(e) }
  perform(command) catch e {
    return match e {
      locking.Problem(problem) => io.report(2, "cars: {problem}")
      io.Error(error) => io.report(3, "cars: {error}")
      Damaged(damage) => io.report(4, "cars: {damage}")
    }
  }
}

// Returns the exit code.
fn perform(command: Command) -> u8 {
  claim every update_one(_, _) returned code { succeeds and result == code }
  claim every ask_where(_, _, _) returned code { succeeds and result == code }

  // The index gets the command's own numbers, each in its place.
  claim before update_one(_, update) {
    match update {
      :change(:report(car)) => command is :report(_, id, time, x, y, vx, vy)
        and (car.id, car.time, car.x, car.y, car.vx, car.vy) == (id, time, x, y, vx, vy)
      :change(:remove(car)) => command is :remove(_, id) and car == id
      :book(asked, wanted) => command is :book(_, pickup, time, x, y, radius, since)
        and asked == pickup
        and wanted == Nearest { circle: Circle { x, y, radius }, time, since }
      :assign(asked, id) => command is :assign(_, pickup, car) and (asked, id) == (pickup, car)
      :release(asked) => command is :release(_, pickup) and asked == pickup
    }
  }

  claim before ask(_, query) {
    match command {
      :near(_, time, x, y, radius) => query.time == time and query.area == Area.around(x, y, radius)
      :within(_, time, x1, y1, x2, y2) =>
        query.time == time and query.area == Area.between(x1, y1, x2, y2)
      else => false
    }
  }

  claim if succeeds and command is :near(_, _, _, _, _) | :within(_, _, _, _, _, _) {
    ask returned _
  }

  claim before ask_nearest(_, wanted) {
    command is :nearest(_, time, x, y, radius, since, count)
      and wanted == Nearest { circle: Circle { x, y, radius }, time, since, count }
  }

  claim if succeeds and command is :nearest(_, _, _, _, _, _, _) { ask_nearest returned _ }

  claim before ask_where(_, id, at) { command is :where(_, car, time) and (id, at) == (car, time) }

  match command {
    :init(dir, Init { horizon, page_size }) =>
      store.create(dir.path(), Layout { page_size, horizon })
    :report(dir, id, time, x, y, vx, vy) =>
      return update_one(dir.path(), :change(:report(Car { id, time, x, y, vx, vy })))
    :remove(dir, id) => return update_one(dir.path(), :change(:remove(id)))
    :near(dir, time, x, y, radius) =>
      ask(dir.path(), Query { area: Area.around(x, y, radius), time })
    :within(dir, time, x1, y1, x2, y2) =>
      ask(dir.path(), Query { area: Area.between(x1, y1, x2, y2), time })
    :nearest(dir, time, x, y, radius, since, count) =>
      ask_nearest(dir.path(), Nearest { circle: Circle { x, y, radius }, time, since, count })
    :book(dir, pickup, time, x, y, radius, since) => {
      wanted = Nearest { circle: Circle { x, y, radius }, time, since }
      return update_one(dir.path(), :book(pickup, wanted))
    }
    :assign(dir, pickup, id) => return update_one(dir.path(), :assign(pickup, id))
    :release(dir, pickup) => return update_one(dir.path(), :release(pickup))
    :where(dir, id, time) => return ask_where(dir.path(), id, time)
    :run(dir) => if session.run(dir.path()) > 0 { return 1 }
    :check(dir) => io.write_stdout(answers.summary_text(summary.check(dir.path())))
    :checkpoint(dir) => store.checkpoint(dir.path())
    :simulate(options) => io.with_stdout(add => {
      traffic.drive(
        options.cars,
        options.seconds,
        options.seed,
        change => add(requests.line_for(change)),
      )
    })
  }

  0
}

// A single request exits with 1 if it printed `stale`, `missing` or `none`, and otherwise with 0.
spec fn exit_code_after(printed: [u8]) -> Int {
  Int(printed == "stale\n".bytes or printed == "missing\n".bytes or printed == "none\n".bytes)
}

fn update_one(folder: Path, update: Update) -> u8 {
  // The update's reply is printed, and only once its turn has been saved.
  claim before io.write_stdout(bytes) {
    Store.take_turn returned _
      and any Draft.perform(_, made) returned reply {
        made == update and bytes == answers.reply_line(reply)
      }
  }

  claim if succeeds {
    io.printed() is some(printed) and result == exit_code_after(printed)
  }

  var opened = Store.new(folder), reply = Reply.outcome(:ok), out = ""
  opened.take_turn((edit draft) => reply = draft.perform(update))
  answers.add_reply(edit out, reply)
  io.write_stdout(out)
  if reply.is_refusal() { 1 } else { 0 }
}

fn ask(folder: Path, query: Query) {
  claim if succeeds {
    any snapshot.search(_, asked) returned found {
      asked == query and io.printed() == answers.listing(found, query.time)
    }
  }

  var out = ""
  answers.add_cars(edit out, snapshot.search(folder, query), query.time)
  io.write_stdout(out)
}

fn ask_nearest(folder: Path, wanted: Nearest) {
  claim if succeeds {
    any snapshot.find_nearest(_, asked) returned found {
      asked == wanted and io.printed() == answers.ranking(found, wanted)
    }
  }

  var out = ""
  answers.add_nearest(edit out, snapshot.find_nearest(folder, wanted), wanted)
  io.write_stdout(out)
}

fn ask_where(folder: Path, id: CarId, time: Time) -> u8 {
  claim if succeeds {
    any snapshot.find_car(_, asked) returned status {
      asked == id and io.printed() == answers.status_line(status, time)
    }
  }

  claim if succeeds {
    io.printed() is some(printed) and result == exit_code_after(printed)
  }

  status = snapshot.find_car(folder, id)
  var out = ""
  answers.add_status(edit out, status, time)
  io.write_stdout(out)
  if status.entry() is none { 1 } else { 0 }
}
