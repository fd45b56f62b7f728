test "a trace keeps the query as it stood after each step" {
  rule =
    Frozen.of(Rule { number: 0, stage: 0, line: 1, action: :rewrite(["ny"], ["new", "york"], []) })
  var trace = Trace.new(words.split("ny ny hotels"))
  trace.fire(rule, Span { start: 1, end: 2 }, words.split("new york"))
  trace.fire(rule, Span { start: 0, end: 1 }, words.split("new york"))
  expect trace.query_after(0).join(" ") == "ny ny hotels"
  expect trace.query_after(1).join(" ") == "ny new york hotels"
  expect trace.query().join(" ") == "new york new york hotels"
}
