import ./onlooker { squeezed }

test "every section is on the page in full, at 80 by 24" {
  page = squeezed(draw((80, 24)).text())
  sections = (rules[..] + aids[..]).map(((heading, text)) => "{heading} {text}").join(" ")
  expect page == "Room on the Floe {sections} Press ? or Esc to go back."
}
