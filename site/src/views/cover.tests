import test_tabs { css, open_tab }

with test_tabs

test "she has the name and coloring that you give her" {
  tab = open_tab("/")
  tab.type("Her name", "  Inés ")
  tab.click("deep")
  tab.press_in("Her name", "enter")
  tab.reload()
  expect tab.texts(css(".side-of-page.hers h2")) == ["Inés’s 0"]
  expect tab.count(css(".coloring-deep .picture")) == 1
}

test "a blank name becomes the suggested one" {
  tab = open_tab("/")
  tab.type("Her name", "   ")
  tab.click("Take hold of the seat")
  expect tab.texts(css(".side-of-page.hers h2")) == ["Wren’s 0"]
}

test "a name that looks like markup is shown as it was typed" {
  tab = open_tab("/")
  tab.type("Her name", "<b>Jo</b>")
  tab.click("Take hold of the seat")
  expect tab.texts(css(".side-of-page.hers h2 span")) == ["<b>Jo</b>’s"]
  expect tab.texts(css("#notebook-title")) == ["What <b>Jo</b> has to go on"]
}
