// `run`: answers the requests on standard input, in order, with the index kept in memory.
import io
import ./answers
import ./cars { Car }
import ./draft { Draft }
import ./requests { BadLine, Request }
import ./store { Store }

// A turn ends once it has this much to print, so that large answers don't pile up in memory.
const max_pending_output = 1 << 20

// It also ends once it has gone on for this long, since other commands may be waiting for theirs.
const longest_turn = 50ms

type Line = request(Request) | bad(number: Int, BadLine)

// Returns the number of lines that were refused.
pub fn run(folder: Path) -> Int {
  claim never uses Stdout except [serve]

  var opened = Store.new(folder), splitter = Splitter {}
  opened.take_turn(_ => {})  // Load the index now, so that the first request isn't slow.
  while io.read_stdin_chunk() is some(chunk) { serve(edit opened, splitter.push(chunk)) }
  serve(edit opened, splitter.finish())
  splitter.refused
}

// The lines that arrived together share a turn, and so its syncs, unless they're slow.
fn serve(edit opened: Store, lines: [Line]) {
  // Nothing is printed unless the turn before it was saved.
  claim before io.write_stdout(_) { last Store.take_turn returned _ }

  // Each line is answered once, and in order.
  claim before answer(_, line, _) { lines.get(answer.calls.size) == line }
  claim if succeeds { answer.calls.size == lines.size }

  // Each turn's answers are printed, once, and nothing else is.
  claim never uses Stdout except [io.write_stdout]
  claim before io.write_stdout(bytes) { last answer_some returned out and bytes == out.bytes }
  claim if succeeds { io.write_stdout.calls.size == answer_some.calls.size }

  var next: Size = 0
  while next < lines.size {
    invariant answer.calls.size == next <= lines.size

    var out = ""
    opened.take_turn((edit draft) => {
      out = answer_some(edit draft, lines, edit next, Clock.monotonic() + longest_turn)
    })

    io.write_stdout(out)
  }
}

// Answers the lines from `next` on, until there's enough to print or the time is up.
fn answer_some(edit draft: Draft, lines: [Line], edit next: Size, deadline: MonotonicTime) -> Text {
  claim answer.calls.size == next - old next and next <= max(old next, lines.size)
  claim if old next < lines.size { next > old next }

  // No answer is dropped from the text, and nothing is put before, between or after them.
  claim every answer(_, _, out) returned _ { result.bytes.starts_with(out.bytes) }
  claim before answer(_, _, out) { is_just_the_answers(out) }
  claim is_just_the_answers(result)

  // However slow the requests are, none but the first is begun once the turn's time is up.
  claim before answer(_, _, _) {
    answer never called or (last Clock.monotonic() returned now and now < deadline)
  }

  var out = ""
  while next < lines.size and out.size < max_pending_output {
    answer(edit draft, lines[next], edit out)
    next += 1
    if Clock.monotonic() >= deadline { break }
  }

  out
}

// True if the text is as the latest `answer` left it, or is empty before the first.
spec fn is_just_the_answers(text: Str) -> Bool {
  if answer never called {
    text.is_empty()
  } else {
    last answer(_, _, out) returned _ and text == out
  }
}

fn answer(edit draft: Draft, line: Line, edit out: Text) {
  claim match line {
    :request(:update(:change(change))) => {
      outcome = change.outcome((old draft.index.latest).get(change.car_id()))
      effect = change.effect((old draft.index).status(change.car_id()))
      out.bytes == old out.bytes + answers.outcome_line(outcome)
        and draft.index.follows(old draft.index, effect)
    }
    :request(:query(query)) => identical(draft, old draft) and any found: List<Car> {
      draft.index.is_answer(query, found)
        and out.bytes == old out.bytes + answers.listing(found, query.time)
    }
    :request(:nearest(wanted)) => identical(draft, old draft) and any found: List<Car> {
      draft.index.is_nearest(wanted, found)
        and out.bytes == old out.bytes + answers.ranking(found, wanted)
    }
    :request(:update(:book(pickup, wanted))) => {
      booked = draft.index.bookings.cars.get(pickup)
      (old draft.index).is_car_for(pickup, wanted, booked)
        and out.bytes == old out.bytes + answers.booking_line(booked)
        and draft.index.follows(old draft.index, (old draft.index).booking_effect(pickup, booked))
    }
    :request(:update(:assign(pickup, id))) => {
      booked = if (old draft.index).can_assign(pickup, id) { some(id) } else { none }
      out.bytes == old out.bytes + answers.booking_line(booked)
        and draft.index.follows(old draft.index, (old draft.index).assignment_effect(pickup, id))
    }
    :request(:update(:release(pickup))) => {
      was_booked = (old draft.index.bookings.cars).has(pickup)
      out.bytes == old out.bytes + answers.outcome_line(if was_booked { :ok } else { :missing })
        and draft.index.follows(old draft.index, (old draft.index).release_effect(pickup))
    }
    :request(:where(id, time)) => identical(draft, old draft)
      and out.bytes == old out.bytes + answers.status_line(draft.index.status(id), time)
    :bad(_, _) =>
      identical(draft, old draft) and out.bytes.starts_with(old out.bytes + "error ".bytes)
  }

  match line {
    :request(:update(update)) => answers.add_reply(edit out, draft.perform(update))
    :request(:query(query)) => answers.add_cars(edit out, draft.index.search(query), query.time)
    :request(:nearest(wanted)) => answers.add_nearest(edit out, draft.index.nearest(wanted), wanted)
    :request(:where(id, time)) => answers.add_status(edit out, draft.index.status(id), time)
    :bad(number, reason) => out.add("error line {number}: {reason.message}\n")
  }
}

// Makes lines out of input that arrives in pieces. Blank lines are skipped.
type Splitter { partial: List<u8> = [], line_number: Int = 1, refused: Int = 0 }

fn Splitter.push(edit self, chunk: [u8]) -> List<Line> {
  var lines = List<Line>()
  for index, piece in chunk.split('\n').list() {
    if index > 0 {
      if not @is_blank() {
        lines.push(:request(requests.parse(@partial)) catch e { @refuse(e) })
      }

      @partial.clear()
      @line_number += 1
    }

    // One byte over the limit is enough for the line to be refused.
    @partial.extend(piece.first_items(requests.max_line_bytes + 1 - @partial.size))
  }

  lines
}

// If the sender died, "remove 12" may be the start of "remove 123". So a line needs its newline.
fn Splitter.finish(edit self) -> List<Line> {
  if @is_blank() { [] } else { [@refuse(:unfinished)] }
}

fn Splitter.is_blank(self) -> Bool {
  @partial.size <= requests.max_line_bytes and @partial.trim().is_empty()
}

fn Splitter.refuse(edit self, reason: BadLine) -> Line {
  @refused += 1
  :bad(@line_number, reason)
}

test "the lines are the same wherever the input is cut" {
  input = "remove 1\r\n\nnonsense\nremove 23\nremove 4".bytes
  cut = each(0..=input.size)
  var splitter = Splitter {}
  expect splitter.push(input[..cut]) + splitter.push(input[cut..]) + splitter.finish() == [
    :request(:update(:change(:remove(1)))),
    :bad(3, :unknown),
    :request(:update(:change(:remove(23)))),
    :bad(5, :unfinished),
  ]
}

test "a long line is refused without being kept, and the next is read" {
  var splitter = Splitter {}
  for _ in 0..10 { expect splitter.push(" ".repeat(3000)).is_empty() }
  expect splitter.partial.size == requests.max_line_bytes + 1
  expect splitter.push("remove 1\nremove 2\n")
    == [:bad(1, :too_long), :request(:update(:change(:remove(2))))]
}
