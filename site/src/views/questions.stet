// The questions that come before a step that can't be undone.
import widgets/dialog
import ../rules/habits { Kind }
import ../session

pub type Question = hand_over(Kind) | start_over

pub action ask(question: Question) {
  skip if running

  match question {
    :hand_over(kind) => await ask_to_hand_over(kind)
    :start_over => await ask_to_start_over()
  }
}

// A question is about the page that you were looking at, so it goes if another tab changes that.
task withdraw_question {
  restart on session.shown

  ask.stop()
}

fn ask_to_hand_over(kind: Kind) {
  is_sure = await dialog.confirm(
    "Hand over {kind.name}?",
    detail: "You can still advise her, but you’ll never again choose for her in this, or step in when it goes wrong.",
    accept: "Let go",
    decline: "Not yet",
  )
  if is_sure {
    session.play(:hand_over(kind))
    Window.focus("scene-title")
    Window.scroll_to("top")
  }
}

fn ask_to_start_over() {
  is_sure = await dialog.confirm(
    "Start over?",
    detail: "This childhood will be forgotten, and you’ll begin with another daughter.",
    accept: "Forget it, and start over",
    decline: "Keep it",
    is_destructive: true,
  )
  if is_sure {
    session.forget()
    Window.scroll_to("top")
  }
}
