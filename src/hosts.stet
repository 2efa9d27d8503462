// The host file: the names of the allocation's nodes, one on each line.

pub data InvalidHosts { problem: Text }

// Returns each node's name once. PBS lists a node once for each of its cores, and a node that was
// counted twice would be given two jobs. Host names ignore case.
pub fn parse(text: Str) -> List<Text> {
  var names = List<Text>(), seen = Set<Text>()
  for index, line in text.lines() {
    name = line.trim()
    if name.is_empty() or name.starts_with("#") { continue }
    if not name.bytes.all(byte => byte.is_letter() or byte.is_digit() or byte is '.' | '_' | '-') {
      fail InvalidHosts { problem: "line {index + 1}: expected one host name" }
    }

    if seen.add(name.lower_ascii()) { names.push(name) }
  }

  if names.is_empty() { fail InvalidHosts { problem: "it lists no nodes" } }
  names
}

expect parse("# rack 1\nn1\r\n\n n2 \nn1\nN2") == ["n1", "n2"]
expect parse("\n") fails InvalidHosts { problem: "it lists no nodes" }

test "a line that may stand for several nodes is refused" {
  line = each("n[1-4]", "n1,n2", "n1 slots=4")
  expect parse("n0\n{line}") fails InvalidHosts { problem: "line 2: expected one host name" }
}
