fn split_text(bytes: Str) -> List<(Text, Ending)> {
  split(bytes).map(line => (line.text.utf8_lossy(), line.ending))
}

test "each line comes with its ending, and the last needs none" {
  expect split_text("a\nb\r\nc\r\r\nd")
    == [("a", :lf), ("b", :cr_lf), ("c", :cr), ("", :cr_lf), ("d", :end_of_bytes)]
  expect split_text("a\n") == [("a", :lf)]
  expect split_text(each("", "\u{feff}")) == []
}

test "only a byte-order mark at the start is dropped" {
  expect split_text("\u{feff}a\n\u{feff}b\n") == [("a", :lf), ("\u{feff}b", :lf)]
}
