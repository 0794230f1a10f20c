// Where each press leaves the focus and the scroll. Moving the focus scrolls too, so their order
// matters. The focus never lands on a button, so a second Enter presses nothing.
import ../rules/moves { Move }
import ../session

pub fn go_to_cover() { Window.scroll_to("top") }

// On a phone, the top has the picture, the tokens and any news.
pub fn go_to_top_of_scene() {
  Window.focus("scene-title")
  Window.scroll_to("top")
}

pub fn go_to_story() {
  Window.focus(if session.game.stage == :deciding { "scene-title" } else { "result" })
}

// A new page opens at its top, and a result with "Take that back" in view.
pub fn read_on_after(move: Move) {
  go_to_story()
  if move == :turn_page {
    Window.scroll_to("top")
  } else if session.can_take_back {
    Window.scroll_into_view("take-back")
  }
}

pub fn go_to_album() {
  Window.scroll_into_view("album")
  Window.focus("album-title")
}
