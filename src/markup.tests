test "any divider ends a paragraph, but only some are rules or underlines" {
  (text, rule, underline) = each(
    ("---", true, true),
    ("- - -", true, false),
    ("***", true, false),
    ("___", true, false),
    ("===", false, true),
    ("= = =", false, false),
    ("-=-", false, false),
    ("* *", false, false),
  )
  expect not continues_paragraph(text, is_inside: true)
  expect (is_rule(text), is_underline(text)) == (rule, underline)
}

test "a later number only begins an item outside the paragraph above it" {
  is_inside = each(true, false)
  expect continues_paragraph("2) of the page", is_inside) == is_inside
  expect continues_paragraph("2.5 seconds", is_inside)
  expect not continues_paragraph(each("1. Run it.", "- Run it."), is_inside)
}
