// Reading and writing the browser's save, as an earlier visit or another tab would have left it.
import json
import test_tabs { BrowserTab, open_tab }
import ../rules/game { Game }
import ../rules/moves { Move }
import ../rules/parents { Parent }
import ../session { Daughter, Saved }

const slot = "childhood"

pub fn saved_text(tab: BrowserTab) -> Text? { tab.stored(:local, slot) }

pub fn saved_in(tab: BrowserTab) -> Saved {
  json.decode<Saved>(saved_text(tab) else panic("nothing is saved"))
}

pub fn save_of(moves: [Move], name: Str = "Wren") -> Saved {
  Saved { daughter: Daughter { name, coloring: :tan }, moves }
}

// A tab that's frozen, or has been left by Back, doesn't hear of a save.
pub fn write_save(tab: BrowserTab, saved: Saved, is_heard: Bool = true) {
  tab.store(:local, slot, json.encode(saved), is_heard: is_heard)
}

// Opens the book on a save that may be old, edited or damaged.
pub fn open_with_text(text: Str) -> BrowserTab {
  tab = open_tab("/")
  tab.store(:local, slot, text)
  tab.reload()
  tab
}

pub fn open_with(moves: [Move]) -> BrowserTab { open_with_text(json.encode(save_of(moves))) }

// Opens the book where a parent's play has brought it.
pub fn open_after(parent: Parent, is_done: fn(Game) -> Bool) -> BrowserTab {
  open_with(parent.moves_until(is_done))
}
