const header = "insert `t` (a) values"

// Returns the insert and the rest of the text from where `skip` stops, without the padding.
fn stop_in(script: Str) -> (Text?, Text) {
  text = script + " ".repeat(100)
  reach = skip(text, 1, "$$", header)
  (reach.statement.map(at => copy text[at..].trim_end()), copy text[reach.at..].trim_end())
}

test "it goes on into each insert that has the same header" {
  last = "{header} (4),(5)$$ drop t$$"
  expect stop_in("(1)$$\n{header}(\"2\")$$\n{header}('3')$$ \r\n{last}") == (last, ")$$ drop t$$")
}

test "it stops inside a row that only the lexer understands" {
  expect stop_in("(1)$${header}(`a`)$$") == ("{header}(`a`)$$", "`a`)$$")
}

test "it stops before anything but the terminator, the header and a row" {
  rest = each(
    ");{header}(2)",
    ")$$${header}(2)",
    ") {header}(2)",
    ")$$ -- {header}(2)",
    ")$$insert `u` (a) values(2)",
    ")$${header}_(2)",
    ")$${header}$$",
    ")$${header}",
  )

  expect stop_in("(1{rest}") == (none, rest)
}

fn comma_in(script: Str) -> Size? { skip(script + " ".repeat(100), 1, "$$", header).comma }

test "it gives the last comma that it passed, unless another insert began after it" {
  expect comma_in("(1),(2),(3)$$") == 7
  expect comma_in("(1),(2)$${header}(3)$$") is none
  expect comma_in("(1)$${header}(2),(3),(`a`)$$") == header.size + 8
}
