type Line = blank | comment | instruction | commented

table LineEnd | chars: Str {
  lf          | "\n"
  cr_lf       | "\r\n"
  cr          | "\r"
}

test "each line is read, and counted once, however it ends" (lines: List<(Line, LineEnd)>) {
  var source = "", expected = List<(Int, Text)>()
  for i, (line, end) in lines {
    source.add(match line {
      :blank => " "
      :comment => "# halt"
      :instruction => "li r0, {i}"
      :commented => "li r0, {i} # halt"
    })

    source.add(end.chars)
    if line is :instruction | :commented { expected.push((i + 1, "li r0 {i}")) }
  }

  var found = List<(Int, Text)>()
  each_statement(source, it => found.push((it.line, "{it.word} {it.arguments.join(" ")}")))
  expect found == expected
}
