// The last page: ten at night, and then whether she calls.
import ../art/evening { Evening }
import ../rules/ending { contact, last_day }
import ../session
import ../story/endings
import ../story/retelling { retelling }
import ./focus_and_scroll { go_to_album }
import ./timekeeper { Timekeeper }

pub view LastPage() {
  live game = session.game
  live has_decided = @game.stage != :by_the_phone

  <Evening contact={if @has_decided { contact(@game.mind) } else { none }} day={last_day(@game)}/>
  if @game.allows(:time_passes) { <Timekeeper/> }
  <div class="words last-words" aria-live="polite">
    if @has_decided {
      ending = endings.ending_of(@game, session.past)
      <h2 id="scene-title" tabindex="-1">{ending.title}</h2>
      <p class="prose">{ending.words}</p>
      if retelling(@game) is some(lines) { <p class="prose retelling">{lines}</p> }
      if @game.stage == :over {
        <button type="button" class="quietly" on.click={go_to_album()}>"Look back"</button>
      }
    } else {
      <h2 id="scene-title" tabindex="-1">"Ten at Night"</h2>
      <p class="prose">
        "{endings.evening(last_day(@game))} She has the phone in her hand, and her thumb is over the word Home."
      </p>
      <p class="thinking">{endings.weighing(@game)}</p>
    }
  </div>
}
