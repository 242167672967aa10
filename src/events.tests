// Writes what was parsed in a standard form.
fn read(line: Str) -> Text {
  var ranges: List<Range> = [Range { first: 9, last: 9 }]  // from an earlier line
  event = parse(line) else return "nothing"
  action = match event.action {
    :start(pages) => "start {pages}"
    :touch(page_list) => {
      parse_ranges(page_list, edit ranges)
      ranges[1..].map(range => "{range.first}..{range.last}").join(",")
    }
    :stop => "stop"
  }

  "{event.time}|{event.name.utf8_lossy()}|{action}"
}

expect read("0 start web 100") == "0|web|start 100"
expect read("5 touch web 7 10-19 3-3") == "5|web|7..7,10..19,3..3"
expect read(" 1798761600\ttouch  café 007 ") == "1798761600|café|7..7"
expect read("9 stop web") == "9|web|stop"
expect read(each("", " \t", "# 0 start web 1", "  #x")) == "nothing"

expect read(each("x", "-1 stop a", "1.5 stop a", "72057594037927937 stop a")) fails :time
expect read(each("1", "1 halt a", "1 Touch a 1")) fails :action
expect read("1 {each("start", "touch", "stop")}") fails :name

expect read(
  "1 start a {each("", "0", "-1", "4k", "8589934593", "281474976710657")}"
) fails :page_count

expect read("1 touch a {each("", "x", "1x", "-1", "1-", "1-2-3", "1 2,3", "1 # why")}") fails :pages

expect read(
  "1 touch a {each("", "0-")}{each("72057594037927937", "18446744073709551617")}"
) fails :pages

expect read("1 touch a 5-4") fails :backward_range
expect read(each("1 stop a b", "1 start a 1 2")) fails :extra_word

test "a touch reads back as it was written" (time: Seconds, first: Range, others: List<Range>) {
  ranges = [first] + others
  words = ranges.map(range => {
    if range.first == range.last { "{range.first}" } else { "{range.first}-{range.last}" }
  })

  expect read("{time} touch a {words.join(" ")}")
    == "{time}|a|{ranges.map(range => "{range.first}..{range.last}").join(",")}"
}
