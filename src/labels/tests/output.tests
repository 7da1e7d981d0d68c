// Finds a printed line by the headings that it's under, so that a test needn't count lines.

pub data Output { lines: List<Text> }

// What's indented below the one line that says just this, moved out a level.
pub fn Output.under(self, heading: Text) -> Output {
  expect @lines.count(line => line == heading) == 1
  at = @lines.find(heading) else panic("it's there once")
  rest = @lines[at + 1..]
  size = rest.find_where(line => not line.starts_with("  ")) else rest.size
  Output { lines: rest[..size].map(line => copy line.trim_prefix("  ")) }
}

// The lines that aren't indented.
pub fn Output.headings(self) -> List<Text> { @lines.filter(line => not line.starts_with(" ")) }

test "a heading has the indented lines that follow it, and no others" {
  output = Output { lines: ["a", "  b", "    c", "  d", "b", "  e"] }
  expect output.headings() == ["a", "b"]
  expect output.under("a").lines == ["b", "  c", "d"]
  expect output.under("a").under("d").lines.is_empty()
  expect output.under("b").lines == ["e"]
}
