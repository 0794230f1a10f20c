// The questions that come before a step that can't be undone.
import widgets/dialog
import ../rules/habits { Kind }
import ../rules/moves { Move }
import ../session
import ./focus_and_scroll { go_to_cover, go_to_top_of_scene }
import ./handover { Handover }

pub type Question = hand_over(Kind) | start_over

// The kind that you're being asked about handing over.
var leaving: Kind? = none

// The two questions have different shapes on purpose. Starting over is a yes or a no, and is
// awaited here so that app.stet can prove that no childhood is forgotten without a yes. A handover
// has a list of warnings, which `dialog.confirm` can't show, so a var keeps its own dialog up.
pub action ask(question: Question) {
  skip if running

  match question {
    :hand_over(kind) => @leaving = kind
    :start_over => await ask_to_start_over()
  }
}

// A question is about the page that you were looking at, so it goes if another tab changes that.
task withdraw_question {
  restart on session.shown

  ask.stop()
  @leaving = none
}

pub view HandoverQuestion() {
  if @leaving is some(kind) {
    <Handover key={kind} kind={kind} on.let_go={let_go(value)} on.back_out={@leaving = none}/>
  }
}

fn let_go(move: Move) {
  @leaving = none
  session.play(move)
  go_to_top_of_scene()
}

fn ask_to_start_over() {
  is_sure = await dialog.confirm(
    "Start over?",
    detail: "This childhood will be forgotten, and you’ll begin with another daughter.",
    accept: "Forget it, and start over",
    decline: "Keep it",
    is_destructive: true,
  )
  if is_sure {
    session.forget()
    go_to_cover()
  }
}
