// Why the counting sort of a piece's lines stays inside its lists.
part of pieces

spec fn count_named(lines: [Line], name: Int) -> Int { lines.count(line => line.name == name) }
spec fn count_below(lines: [Line], name: Int) -> Int { lines.count(line => line.name < name) }

proof fn splits_at_name(lines: [Line], name: Int) {
  claim count_below(lines, name + 1) == count_below(lines, name) + count_named(lines, name)
}

proof fn is_still_to_come(lines: [Line], at: Int) {
  require 0 <= at < lines.size
  claim count_named(lines[..at], lines[at].name) < count_named(lines, lines[at].name)
}
