table Ending | text: Str {
  lf         | "\n"
  cr_lf      | "\r\n"
  cr         | "\r"
}

type Content = entry | comment | blank

test "every entry is read with its line, however the lines end" (lines: List<(Content, Ending)>) {
  var text = "", expected = List<Text>()
  for index, (content, ending) in lines {
    text += match content {
      :entry => "to rome"
      :comment => "# to oslo"
      :blank => " "
    }

    text += ending.text
    if content is :entry { expected.push("{index + 1}: to rome") }
  }

  expect numbered_lines(text).map(((line, entry)) => "{line}: {entry}") == expected
}
