// What you can do in a scene. Each button is drawn only if the rules allow its move, which is how
// the menu shrinks.
import icons { Icon }
import ../rules/habits { Pick, picks }
import ../rules/moves { Move }
import ../session
import ../story/narration
import ../story/telling { telling }
import ./focus_and_scroll { go_to_story, read_on_after }

pub view MoveButton(move: Move, children: view(), ...button) {
  if session.game.allows(move) {
    <button type="button" on.click={play_and_read_on(move)} ...>children()</button>
  }
}

fn play_and_read_on(move: Move) {
  session.play(move)
  read_on_after(move)
}

pub view TakeBack() {
  if session.can_take_back {
    <div class="second-thought">
      <button id="take-back" type="button" class="ghost" on.click={take_back()}>
        <Icon name={icons.undo_2}/>"Take that back"
      </button>
    </div>
  }
}

fn take_back() {
  session.take_back()
  go_to_story()
}

pub view Menu() {
  live game = session.game
  live told = telling(@game.scene, session.past)

  if @game.is_asking() {
    <p class="question"><span>"She asks you"</span> <q>{@told.question}</q></p>
  }
  <ul class="options">
    for pick in picks {
      <Option pick={pick} label={@told.options[pick].label} is_leaning={pick == @game.leaning()}/>
    }
  </ul>
  <div class="quiet">
    <p class="thinking">{narration.why_she_leans(@game)}</p>
    <MoveButton move={:stay_quiet} class="quietly"><Icon name={icons.ear}/>"Stay quiet"</MoveButton>
  </div>
}

view Option(pick: Pick, label: Str, is_leaning: Bool) {
  <li class="option" class.leaning={is_leaning}>
    if is_leaning { <span class="lean">"She’s leaning this way"</span> }
    <strong>{label}</strong>
    <div class="verbs">
      <MoveButton move={:choose(pick)} class="choose" aria-label="Choose for her: {label}">
        "Choose for her"
      </MoveButton>
      <MoveButton move={:advise(pick)} class="advise" aria-label="Advise: {label}">
        "Advise"
      </MoveButton>
    </div>
  </li>
}
