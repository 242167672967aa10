// The trace format. Each line is one of these, or blank, or a comment that begins with #.
//
//   TIME start NAME PAGES
//   TIME touch NAME PAGE FIRST-LAST ...
//   TIME stop NAME
import ./pages { PageCount, Range }
import ./policy { Seconds }

pub data Event { time: Seconds, name: [u8], action: Action }

// A touch has the rest of its line, for `parse_ranges`.
pub type Action = start(PageCount) | touch([u8]) | stop

pub table Malformed | message: Str {
  time              | "a line must begin with a time, in whole seconds from 0 to 2^56"
  action            | "expected start, touch or stop after the time"
  name              | "expected a container's name"
  page_count        | "expected a number of pages, from 1 to 2^33"
  pages             | "expected pages, such as 7 or 10-19"
  backward_range    | "a range of pages ends before it begins"
  extra_word        | "there's more on the line than was expected"
}

const blank = ascii_set(" \t")

// Returns none if the line has no event.
pub fn parse(line: [u8]) -> Event? fails Malformed {
  claim never panics

  (first_word, after_time) = next_word(line)
  if first_word.is_empty() or first_word.starts_with("#") { return none }

  time = parse_size(first_word) else fail :time
  (verb, after_verb) = next_word(after_time)
  (name, rest) = next_word(after_verb)
  if verb != "touch" and verb != "start" and verb != "stop" { fail :action }
  if name.is_empty() { fail :name }
  Event { time, name, action: parse_action(verb, rest) }
}

fn parse_action(verb: [u8], rest: [u8]) -> Action fails Malformed {
  if verb == "touch" { return :touch(rest) }

  (word, after_word) = next_word(rest)
  if verb == "stop" {
    if not word.is_empty() { fail :extra_word }
    return :stop
  }

  if not next_word(after_word).0.is_empty() { fail :extra_word }
  number = word.parse_digits(10) else fail :page_count
  :start(PageCount.of(number) else fail :page_count)
}

// Adds the ranges of a touch to `ranges`, so that one list can serve every line.
pub fn parse_ranges(page_list: [u8], edit ranges: List<Range>) fails Malformed {
  claim never panics

  size_before = ranges.size
  var rest = page_list
  loop {
    (word, after_word) = next_word(rest)
    if word.is_empty() { break }
    ranges.push(parse_range(word))
    rest = after_word
  }

  if ranges.size == size_before { fail :pages }
}

// Returns the first word, which is empty if there's none, and what follows it.
fn next_word(text: [u8]) -> ([u8], [u8]) {
  rest = text[text.skip(0, blank)..]
  end = rest.find_in(blank) else rest.size
  (rest[..end], rest[end..])
}

fn parse_size(word: [u8]) -> Size? { Size.of(try word.parse_digits(10)) }

fn parse_range(word: [u8]) -> Range fails Malformed {
  (before, after) = word.cut('-')
  first = parse_size(before) else fail :pages
  last_digits = after else return Range { first, last: first }
  last = parse_size(last_digits) else fail :pages
  if last < first { fail :backward_range }
  Range { first, last }
}
