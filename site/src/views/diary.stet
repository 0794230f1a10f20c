// Her last day so far stays on the page, for anyone who reads more slowly than the clock.
import ../rules/ending { last_day_turns }
import ../session
import ../story/narration
import ../story/telling { account_of }

pub view Diary() {
  live turns = last_day_turns(session.game)

  if not @turns.is_empty() {
    <section class="diary" aria-label="Her day">
      <h2>"Her day"</h2>
      <ol>
        for turn in @turns key turn.scene {
          account = account_of(turn, session.past)
          <li>
            <h3>{account.title}</h3>
            <strong>{account.label}</strong>
            <p>{account.result}</p>
            <small class="outcome-{turn.outcome().name}">
              {narration.outcome_label(turn.outcome())}
            </small>
          </li>
        }
      </ol>
    </section>
  }
}
