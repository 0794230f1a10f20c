// Asks whether you mean to hand a kind over, and what warning should go with it.
import widgets/dialog
import ../rules/habits { Habit, Kind }
import ../rules/moves { Move }
import ../rules/offers { first_offer, warnings_to_pick_from }
import ../session
import ../story/sayings { saying }
import ../story/telling { telling }

pub view Handover(kind: Kind, on.let_go: Move, on.back_out) {
  var warning: Habit? = none
  live habits = warnings_to_pick_from(session.game, kind)

  fn let_go() {
    on.let_go(
      if @warning is some(habit) { :hand_over_with_warning(habit) } else { :hand_over(kind) }
    )
  }

  <dialog.Dialog class="handover" aria-labelledby="handover-title" on.close={on.back_out()}>
    // In a form, a second Enter after "Hand over" would let go before you had read the list.
    <div class="asking">
      <h2 id="handover-title">"Hand over {kind.name}?"</h2>
      <p>
        "You can still advise her, but you’ll never again choose for her in this, or step in when it goes wrong."
      </p>
      if @habits.is_empty() {
        <p class="too-soon">
          "She hasn’t faced a choice about {kind.name} yet, so there’s nothing to warn her against."
        </p>
      } else {
        <fieldset>
          <legend>"Send one warning with her? You can’t add or change it later."</legend>
          <label>
            <input
              type="radio"
              name="warning"
              autofocus
              checked={@warning is none}
              on.change={@warning = none}
            />
            <span>"No warning"</span>
          </label>
          for habit in @habits {
            <Saying habit={habit} is_picked={@warning == habit} on.pick={@warning = habit}/>
          }
        </fieldset>
      }
      <footer>
        <button type="button" autofocus={@habits.is_empty()} on.click={on.back_out()}>
          "Not yet"
        </button>
        <button type="button" class="primary" on.click={let_go()}>"Let go"</button>
      </footer>
    </div>
  </dialog.Dialog>
}

view Saying(habit: Habit, is_picked: Bool, on.pick) {
  live offer = first_offer(habit)

  <label class="saying">
    <input type="radio" name="warning" checked={is_picked} on.change={on.pick()}/>
    <span>
      <q>{saying(habit)}</q>
      " "
      <small>{telling(@offer.scene, session.past).options[@offer.pick].label}</small>
      if session.game.mind.felt(habit) is not none {
        " "
        <em class="felt">"She has felt this one"</em>
      }
    </span>
  </label>
}
