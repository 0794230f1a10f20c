// Whatever another tab has saved, this one may change only the childhood that it showed you.
import json
import test_tabs { open_tab }
import ./rules/game { Game }
import ./session { Daughter, Saved }
import ./test_helpers/playing { take_that_back }
import ./test_helpers/saves { open_after, saved_in, saved_text, write_save }

with test_tabs

// Each way of writing to the save, and the buttons that it takes.
table Deed      | presses: List<Text> {
  beginning     | ["Take hold of the seat"]
  advising      | ["Advise: Go and meet the snail"]
  handing_over  | ["Hand over money", "Let go"]
  taking_back   | [take_that_back]
  starting_over | ["Start over", "Forget it, and start over"]
  raising_again | ["Raise another", "Forget it, and start over"]
}

fn Deed.is_offered(self, game: Game) -> Bool {
  if self == :raising_again { game.stage == :over } else { game.scene == :sandbox }
}

type OtherTab = forgot_her | began_again | played_on | went_back | played_and_went_back

fn OtherTab.leaves(self, shown: Saved) -> Saved {
  match self {
    :forgot_her => Saved {}
    :began_again => Saved { ..shown, daughter: Daughter { name: "Jo", coloring: :fair } }
    :played_on => Saved { ..shown, moves: shown.moves + [:hand_over(:time)] }
    :went_back => Saved {
      ..shown,
      moves: shown.moves[..shown.moves.size - 1],
      has_just_gone_back: true,
    }
    :played_and_went_back => Saved { ..shown, has_just_gone_back: true }
  }
}

test "a press changes nothing that another tab has saved since you looked" {
  deed = Deed.all[each(0..Deed.all.size)]
  other = OtherTab.all[each(0..OtherTab.all.size)]
  is_heard = each(true, false)

  // Only a question can still be on the page once the page has heard.
  if is_heard and deed.presses.size == 1 { return }

  // A save that's newer than the cover is one that has a daughter in it.
  if deed == :beginning and other != :began_again { return }

  tab = if deed == :beginning {
    open_tab("/")
  } else {
    open_after(:quiet, game => deed.is_offered(game))
  }

  newer = other.leaves(if deed == :beginning { Saved {} } else { saved_in(tab) })
  last_press = deed.presses[deed.presses.size - 1]
  if deed.presses.size == 2 { tab.click(deed.presses[0]) }
  expect tab.is_visible(last_press)
  write_save(tab, newer, is_heard: is_heard)
  if not is_heard or tab.is_visible(last_press) { tab.click(last_press) }
  expect saved_text(tab) == json.encode(newer)
}
