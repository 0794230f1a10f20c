import test_tabs { css }
import ../rules/parents { Parent }
import ../rules/replay { replay }
import ../test_helpers/playing { open_book }
import ../test_helpers/saves { open_after }

test "the masthead says where you are" with test_tabs {
  tab = open_after(:quiet, game => game.scene == :hike)
  expect tab.texts(css("#chapter")) == ["Chapter 3 · Running Alongside"]
  expect tab.attribute(css(".road"), "aria-label") == "Scene 12 of 25"
}

test "you stop running where the last kind crossed over" {
  expect your_last_scene(replay(Parent.quiet.moves_until(game => game.scene == :dance))) == :dance
  expect your_last_scene(replay(Parent.quiet.moves_until(game => game.scene == :tram))) == :quarrel
}

test "starting over asks first, and then leaves nothing behind" with test_tabs {
  tab = open_book()
  tab.click("Advise: Two odd wool socks")
  tab.click("Start over")
  tab.click("Keep it")
  expect tab.count(css(".sides .pip")) == 1
  tab.click("Start over")
  tab.click("Forget it, and start over")
  tab.click("Take hold of the seat")
  expect tab.count(css(".sides .pip")) == 0 and tab.is_visible("Stay quiet")
}
