// The clock that turns the pages of the last chapter, which has no buttons.
import tab
import ../rules/game { Stage }
import ../session

// How long each stage stays up, which is enough for an unhurried reader.
fn reading_time(stage: Stage) -> Duration {
  match stage {
    :last_word => 40s
    :by_the_phone => 11s
    :settled(turn) if turn.turning() is not none => 15s
    else => 9s
  }
}

// Her day waits while nobody is watching, and you get the page's whole time when you come back.
pub view Timekeeper() {
  live time = reading_time(session.game.stage)

  task turn_page {
    run while tab.visible
    restart on session.shown

    await sleep(@time)
    session.play(:time_passes)
  }

  <div
    class="hourglass"
    key={(session.shown, tab.visible)}
    style.animation-duration="{@time.ms()}ms"
  ></div>
}
