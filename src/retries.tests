// Counts the attempts at a day of four slots, if each makes this many writes and then fails.
fn attempts(writes_each: Int) -> Int {
  var retries = Retries.new(), count = 0
  loop {
    count += 1
    for _ in 0..writes_each { retries.note_write(slot_count: 4) }
    if not retries.wait_after(error.unavailable()) { return count }
  }
}

test "a day is given up in the end, even if writes keep getting through and being undone" {
  expect attempts(writes_each: 0) == 6
  expect attempts(writes_each: 1) == 8 + 5
}
