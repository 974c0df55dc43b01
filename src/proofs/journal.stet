// The steps in the proof that the journal reads back.
part of journal

proof fn first_change(changes: [Status]) {
  claim if changes.size > 0 {
    body_of(changes) == change_record(changes[0]) + body_of(changes[1..])
  }
}

// The next change is at the front of what's left to read.
proof fn next_change(bytes: [u8], at: Int, changes: [Status], count: Int) {
  require 0 <= at < bytes.size, 0 <= count <= changes.size
  require bytes[at..] == body_of(changes[count..])
  claim count < changes.size
  claim change_record(changes[count]).is_prefix_of(bytes[at..])
  claim bytes[at + change_record(changes[count]).size..] == body_of(changes[count + 1..])

  first_change(changes[count..])
}

proof fn earlier_batches(salt: u32, start: Int, batches: [List<Status>], count: Int) {
  require 0 <= count <= batches.size
  claim batch_records(salt, start, batches[..count])
    .is_prefix_of(batch_records(salt, start, batches))

  if count < batches.size {
    earlier_batches(salt, start, batches[..batches.size - 1], count)
  }
}

// A batch is just after the mark that follows those before it.
proof fn next_batch(salt: u32, start: Int, bytes: [u8], batches: [List<Status>], count: Int) {
  require has_batches(salt, start, bytes, batches), 0 <= count < batches.size
  claim {
    at = batch_records(salt, start, batches[..count]).size + mark_bytes
    record = batch_record(salt, start + at, batches[count])
    is_batch(batches[count])
      and appears_at(bytes, record, at)
      and batch_records(salt, start, batches[..count + 1]).size == at + record.size
  }

  claim all_changes(batches[..count + 1]) == all_changes(batches[..count]) + batches[count]

  earlier_batches(salt, start, batches, count + 1)
}
