// Numbers names from 0, with no gaps.

pub type Names { numbers: Map<List<u8>, Size>, names: List<List<u8>> }
  claim every name, number in @numbers { @names.get(number) == name }
  claim every number, name in @names { @numbers.get(name) == number }

pub fn Names.new() -> Names { Names { numbers: Map(), names: [] } }

pub fn Names.size(self) -> Size { @names.size }

pub fn Names.at(self, number: Size) -> [u8] { @names[number] }

pub fn Names.find(self, name: [u8]) -> Size? { @numbers.get(name) }

// Returns the name's number, which is the next one if it's new.
pub fn Names.add(edit self, name: [u8]) -> Size {
  if @find(name) is some(number) { return number }

  @numbers[name] = @names.size
  @names.push(name)
  @names.size - 1
}

// The last name takes over the number.
pub fn Names.swap_remove(edit self, number: Size) {
  _ = @numbers.swap_remove(@names.swap_remove(number))
  if @names.get(number) is some(moved) { @numbers[moved] = number }
}

test "the last name fills a gap" {
  var names = Names.new()
  expect ["a", "b", "a", "c"].map(name => names.add(name)) == [0, 1, 0, 2]

  names.swap_remove(0)
  expect names.find("a") is none and names.find("b") == 1 and names.find("c") == 0
  expect names.size() == 2 and names.at(0) == "c"
}
