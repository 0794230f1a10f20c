// Steps that the page's tests share.
import test_tabs { BrowserTab, css, open_tab }

pub const take_that_back = "Take that back"

pub fn open_book() -> BrowserTab {
  tab = open_tab("/")
  tab.click("Take hold of the seat")
  tab
}

// Lets her choose, and leaves her with the result.
pub fn stay_quiet(tab: BrowserTab) { press_and_let_her_feel_it(tab, "Stay quiet") }

pub fn advise(tab: BrowserTab, option: Str) { press_and_let_her_feel_it(tab, "Advise: {option}") }

fn press_and_let_her_feel_it(tab: BrowserTab, button: Str) {
  tab.click(button)
  if tab.is_visible("Stay close, and let her feel it") {
    tab.click("Stay close, and let her feel it")
  }
}

pub fn hand_over(tab: BrowserTab, kind: Str) {
  tab.click("Hand over {kind}")
  tab.click("Let go")
}

// The warning is named by the option that first offered its habit.
pub fn hand_over_warning_against(tab: BrowserTab, kind: Str, option: Str) {
  tab.click("Hand over {kind}")
  tab.click(css(".saying small", text: option))
  tab.click("Let go")
}

pub fn stay_quiet_until(tab: BrowserTab, title: Str) {
  while tab.texts(css("#scene-title")) != [title] {
    if tab.is_visible("Stay quiet") { stay_quiet(tab) }
    tab.click("Turn the page")
  }
}

// Forgets this childhood, and begins another with a daughter called Jo.
pub fn raise_another(tab: BrowserTab) {
  tab.click("Start over")
  tab.click("Forget it, and start over")
  tab.type("Her name", "Jo")
  tab.click("Take hold of the seat")
}
