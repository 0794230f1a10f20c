import test_tabs { css }
import ../test_helpers/playing { open_book }
import ../test_helpers/saves { open_after }

with test_tabs

test "choosing for her goes smoothly, and teaches her nothing" {
  tab = open_book()
  expect tab.texts(css(".tag")) == ["Age 3 · Clothes · yours to decide"]
  tab.click("Choose for her: Two odd wool socks")
  expect tab.texts(css(".outcome")) == ["Went well"]
  expect tab.texts(css(".changes li")) == [
    "She puts it down to you, and learns nothing.",
    "She’ll want clothes for herself sooner: at 7.",
  ]
  tab.click("Turn the page")
  expect tab.is_focused(css("h2", text: "Three Ways to the Park"))
}

test "if you stay quiet she does what she was leaning toward, and can be left to feel it" {
  tab = open_book()
  expect tab.texts(css(".leaning strong")) == ["The sparkly party socks"]
  tab.click("Stay quiet")
  expect tab.texts(css(".decided strong")) == ["The sparkly party socks"]
  expect not tab.is_visible("Turn the page")
  tab.click("Stay close, and let her feel it")
  expect tab.texts(css(".changes li")) == ["She learns: “Pretty isn’t the same as warm.”"]
  expect tab.is_visible("Turn the page")
}

test "she says which memory she's going by, and doesn't learn it twice" {
  tab = open_after(:wise, game => game.scene == :lunch)
  expect tab.texts(css(".leaning strong")) == ["Ask about the octopuses"]
  expect tab.attribute(css(".wish"), "cx") == "705"
  expect tab.texts(css(".thinking"))
    == ["She remembers being 4: “Somebody else is on their own too.”"]
  tab.click("Advise: Eat in the library")
  expect tab.has_text(
    css(".decided"),
    "She heard you out, and chose otherwise: Ask about the octopuses",
  )
  expect tab.texts(css(".changes li")) == [
    "It’s just as she thought.",
    "She was right not to listen. On balance, she would ask you about friends.",
  ]
}
