// Steps that the page's tests share.
import json
import test_tabs { BrowserTab, css, open_tab }
import ./rules/game { Game, Move }
import ./rules/parents { Parent }
import ./session { Daughter, Saved }

pub fn open_book() -> BrowserTab {
  tab = open_tab("/")
  tab.click("Take hold of the seat")
  tab
}

// Lets her choose, and leaves her with the result.
pub fn stay_quiet(tab: BrowserTab) { press_and_let_her_feel_it(tab, "Stay quiet") }

pub fn advise(tab: BrowserTab, option: Str) { press_and_let_her_feel_it(tab, "Advise: {option}") }

fn press_and_let_her_feel_it(tab: BrowserTab, button: Str) {
  tab.click(button)
  if tab.is_visible("Stay close, and let her feel it") {
    tab.click("Stay close, and let her feel it")
  }
}

// The warning is named by the option that first offered its habit.
pub fn hand_over_warning_against(tab: BrowserTab, kind: Str, option: Str) {
  tab.click("Hand over {kind}")
  tab.click(css(".saying small", text: option))
  tab.click("Let go")
}

pub fn stay_quiet_until(tab: BrowserTab, title: Str) {
  while tab.texts(css("#scene-title")) != [title] {
    if tab.is_visible("Stay quiet") { stay_quiet(tab) }
    tab.click("Turn the page")
  }
}

// Opens the book where a parent's play has brought it.
pub fn open_after(parent: Parent, is_done: fn(Game) -> Bool) -> BrowserTab {
  open_with(parent.moves_until(is_done))
}

pub fn open_with(moves: [Move]) -> BrowserTab {
  tab = open_tab("/")
  daughter = Daughter { name: "Wren", coloring: :tan }
  saved = Saved { daughter, moves }
  tab.store(:local, "childhood", json.encode(saved))
  tab.reload()
  tab
}
