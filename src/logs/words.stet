// Splits a line into words. All of the colon rule is here.
//
// A separator always parts two words. A colon does too if it's just after a digit, or a timestamp's
// AM, PM or Z, and no digit follows it (`is_parting_colon`). It then belongs to the gap before the
// next word. There are two exceptions:
// - Just after a date, one or two digits and a colon start a clock (`Words.after_date`).
// - No colon parts the words that --skip passes over (`Words.after_skipping`).
must only panic explicitly

import ./looks { is_clock, is_number, is_packed_clock, starts_with_digit }

const separators = ascii_set(" \t,;|\"[]")
const separators_and_colon = ascii_set_where(byte => separators.has(byte) or byte == ':')
const column_breaks = ascii_set("\t,;|:")

// Whether the colon between `word` and `after` parts them, as in 1:05 PM: door open.
fn is_parting_colon(word: Str, after: Str) -> Bool {
  if word.is_empty() or starts_with_digit(after) { return false }
  ending = looks.after_last_digit(word.last_bytes(5))  // That's room for a digit and p.m.
  is_mark = ending == "Z" or looks.am_or_pm(ending) is some(:whole | :second_half)
  ending.is_empty() or (is_mark and (ending == word or is_clock(word) or is_packed_clock(word)))
}

// Returns the word that `text` starts with. Its first `known` bytes are already known to be in it.
fn first_word(text: Str, known: Size = 0) -> Str {
  proved require text.bytes.is_boundary(known)

  var rest = text[known..]
  while rest.find_in(separators_and_colon) is some(at) {
    word = text[..text.size - rest.size + at]
    if rest[at] != ':' or is_parting_colon(word, rest[at + 1..]) { return word }
    rest = rest[at + 1..]
  }

  text
}

// The part of a line that's still to be read. Many rules look at the next word, so its start and
// its end are found just once.
pub type Words { pub readonly rest: Str, start: Size, end: Size }
  claim @start <= @end and @rest.bytes.is_boundary(@start) and @rest.bytes.is_boundary(@end)

// A colon just after a word is the one that ended it. One that starts a line parts nothing.
fn Words.new(rest: Str, follows_word: Bool) -> Words {
  start = rest.skip(Int(follows_word and rest.starts_with(":")), separators)
  Words { rest, start, end: start + first_word(rest[start..]).size }
}

// Returns a line without its first `skip` words, which only separators part. It's none if the line
// has fewer.
pub fn Words.after_skipping(line: Str, skip: Size) -> Words? {
  var rest = line
  for _ in 0..skip {
    rest = rest[rest.skip(0, separators)..]
    if rest.is_empty() { return none }
    rest = rest[(rest.find_in(separators) else rest.size)..]
  }

  Words(rest, follows_word: skip > 0)
}

// Returns the next word, which is empty at the end of the line.
pub fn Words.peek(self) -> Str { @rest[@start..@end] }

pub fn Words.after_next(self) -> Words { Words(@rest[@end..], follows_word: true) }

// Returns the next two words as one, with the gap between them.
pub fn Words.peek_two(self) -> Str { @rest[@start..@end + @after_next().end] }

pub fn Words.next(edit self) -> Str {
  word = @peek()
  self = @after_next()
  word
}

// Returns what parts the next word from the one before.
pub fn Words.gap(self) -> Str { @rest[..@start] }

pub fn Words.is_gap_spaces(self) -> Bool { @gap().bytes.all(byte => byte == ' ') }

pub fn Words.is_gap_column_break(self) -> Bool { @gap().find_in(column_breaks) is not none }

// Reads the next word again, now that it's known to follow a date. There the 12: in
// 13/04/2019 12: 5 is a damaged clock, which mustn't be taken for a measurement.
pub fn Words.after_date(self) -> Words {
  hour = @peek()
  if not (hour.size <= 2 and is_number(hour) and @rest[@end..].starts_with(":")) { return self }
  Words { ..self, end: @start + first_word(@rest[@start..], known: hour.size + 1).size }
}

// Returns the words after the next one, if that's a dash with spaces alone on both sides.
fn Words.after_dash(self) -> Words? {
  if not (@peek() == "-" and @is_gap_spaces()) { return none }
  after = @after_next()
  if after.is_gap_spaces() { after } else { none }
}

// Passes over the dash in 13/04/2019 - 12:00, which counts as a space.
pub fn Words.past_dash(self) -> Words {
  after = @after_dash() else return self
  if looks.is_colon_clock(after.peek()) { after } else { self }
}

// Goes from the end of a date to where its clock would be, past any dash.
pub fn Words.at_clock(self) -> Words {
  clock = (@after_dash() else self).after_date()
  if looks.is_colon_clock(clock.peek()) { clock } else { self }
}
