// The links that a drawing shows, each written as "later>older".
fn links_in(text: Str) -> Text {
  links = Contacts.of(Drawing.read(text)).links.keys()
  links.map(link => "{link.later.label()}>{link.older.label()}").sorted().join(", ")
}

test "a deposit is later than those that it lies on" {
  expect links_in("AAAA\nBBCC\nDDDD") == "A>B, A>C, B>D, C>D"
}

test "deposits that are side by side, corner to corner or apart get no order" {
  expect links_in(each("AB\nAB", "A.\n.B", "A\n.\nB", "A\n\nB", "A\nA")) == ""
}

test "a link keeps the first place that shows it" {
  contacts = Contacts.of(Drawing.read("# wall\nAAA\n.BB"))
  expect contacts.links.values() == [Place { line: 2, column: 2 }]
  expect contacts.units.keys() == [:deposit('A'), :deposit('B')]
}
