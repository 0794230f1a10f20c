// The last chapter, which has no buttons. The clock turns its pages.
import notices { Notice, Notices }
import tab
import ../art/evening { Evening }
import ../rules/ending { contact, last_day, last_day_turns }
import ../rules/game { Stage }
import ../session
import ../story/endings
import ../story/narration
import ../story/retelling { retelling }
import ../story/telling { account_of, telling }

// How long each stage stays up, which is enough for an unhurried reader.
pub fn reading_time(stage: Stage) -> Duration {
  match stage {
    :last_word => 40s
    :by_the_phone => 11s
    :settled(turn) if turn.turning() is not none => 15s
    else => 9s
  }
}

// Her day waits while nobody is watching, and you get the page's whole time when you come back.
pub view Timekeeper() {
  live time = reading_time(session.game.stage)

  task turn_page {
    run while tab.visible
    restart on session.shown

    await sleep(@time)
    session.play(:time_passes)
  }

  <div
    class="hourglass"
    key={(session.shown, tab.visible)}
    style.animation-duration="{@time.ms()}ms"
  ></div>
}

// Stet's own notices, such as that a save has failed, come with a button. These are just the words.
pub view PlainNotices() {
  <Notices class="plain-notices" show={PlainNotice}/>
  <Notices status class="plain-notices" show={PlainNotice}/>
}

view PlainNotice(notice: Notice) {
  <p>{notice.text}</p>
}

// What stands where the menu used to be.
pub view Onlooker() {
  <ul class="options">
    for option in telling(session.game.scene, session.past).options key option.label {
      <li>{option.label}</li>
    }
  </ul>
  <p class="aside">"There’s nothing for you to press. Watch."</p>
}

// The day so far stays on the page, for anyone who reads more slowly than the clock.
pub view Diary() {
  live turns = last_day_turns(session.game)

  if not @turns.is_empty() {
    <section class="diary" aria-label="Her day">
      <h2>"Her day"</h2>
      <ol>
        for turn in @turns key turn.scene {
          account = account_of(turn, session.past)
          <li>
            <h3>{account.title}</h3>
            <strong>{account.label}</strong>
            <p>{account.result}</p>
            <small class="outcome-{turn.outcome().name}">
              {narration.outcome_label(turn.outcome())}
            </small>
          </li>
        }
      </ol>
    </section>
  }
}

fn look_back() {
  Window.scroll_into_view("album")
  Window.focus("album-title")
}

pub view LastPage() {
  live game = session.game
  live has_decided = @game.stage != :by_the_phone

  <Evening contact={if @has_decided { contact(@game.mind) } else { none }} day={last_day(@game)}/>
  if @game.allows(:time_passes) { <Timekeeper/> }
  <div class="words last-words" aria-live="polite">
    if @has_decided {
      ending = endings.ending_of(@game, session.past)
      <h2 id="scene-title" tabindex="-1">{ending.title}</h2>
      <p class="prose">{ending.words}</p>
      if retelling(@game) is some(lines) { <p class="prose retelling">{lines}</p> }
      if @game.stage == :over {
        <button type="button" class="quietly" on.click={look_back()}>"Look back"</button>
      }
    } else {
      <h2 id="scene-title" tabindex="-1">"Ten at Night"</h2>
      <p class="prose">
        "{endings.evening(last_day(@game))} She has the phone in her hand, and her thumb is over the word Home."
      </p>
      <p class="thinking">{endings.weighing(@game)}</p>
    }
  </div>
}
