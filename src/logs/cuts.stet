// A logger that dies while writing leaves a last line with no ending, and maybe only part of a
// timestamp. That part could be read as some other date, so it has to be told by its length.
must only panic explicitly

import ../logs { Record }
import ./extras { Extras, usual_extras }
import ./looks
import ./record_numbers
import ./timestamps { Stamp }
import ./words { Words }

// The length of a line from its timestamp's first word up to `rest`, which is what's left of the
// line by then. Whatever parts two words counts as one byte. The space that pads Jan  1 counts too,
// unless the line ends there and may have lost a digit.
fn length_up_to(rest: Str, stamp: Stamp) -> Int {
  var words = stamp.start
  var length = words.next().size, count: Size = 1
  while words.rest.size > rest.size {
    // No word counts for more than three times its size, so the sum can't overflow.
    invariant 0 <= length <= 3 * (stamp.start.rest.size - words.rest.size)

    words = if count == stamp.date_size { words.at_clock() } else { words.past_dash() }
    is_wide_gap = words.gap().ends_with("  ")
    word = words.next()
    if word.is_empty() { break }
    is_padded = is_wide_gap and looks.leading_digits(word) == 1 and word.size + words.rest.size > 1
    length += 1 + Int(is_padded) + word.size
    count += 1
  }

  length
}

// Unlike the size of `record.stamp`, this counts a fraction of a second.
fn stamp_length(record: Record, skip: Size, allowed: Extras) -> Int {
  stamp = timestamps.find(record.line, skip, allowed) else panic("a record has a date")
  length_up_to(stamp.rest, stamp)
}

// The length of a line from where `model` has its timestamp to its very end. It's none if no date
// starts there.
fn room_for_stamp(line: Str, model: Str, skip: Size, allowed: Extras) -> Int? {
  model_words = Words.after_skipping(model, skip) else panic("a record has a date")
  var words = Words.after_skipping(line, skip) else panic("a record has a date")
  if record_numbers.is_next(model_words) and looks.is_number(words.peek()) { _ = words.next() }
  length_up_to("", try timestamps.read(words, allowed))
}

// Whether the last timestamp is shorter than the one before, given records as read with all extras.
pub fn is_last_shorter(records: [Record], skip: Size) -> Bool {
  [.., previous, last] = records else return false
  usual = usual_extras(records)
  if stamp_length(last, skip, usual) < stamp_length(previous, skip, usual) { return true }

  // A cut can hide itself. It may tip the count of an extra, or make a record number look like a
  // date, as in 31,Apr. So the line also needs room, and a date, where the other lines would have
  // its timestamp.
  room = room_for_stamp(last.line, previous.line, skip, usual) else return true
  room < stamp_length(previous, skip, usual_extras(records[..records.size - 1]))
}
