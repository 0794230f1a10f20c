// Your side of the page and hers. Each kind has one card, which slides across when it changes
// hands.
import icons { Icon }
import ../rules/habits { Kind }
import ../rules/mind { Mind }
import ../session
import ../story/sayings { saying }
import ./kind_icon { KindIcon }
import ./questions

pub view Sides(name: Str) {
  live custody = session.game.custody

  <section class="sides" aria-label="Who decides what">
    <div class="side-of-page yours"><h2>"Yours " <small>{@custody.yours().size}</small></h2></div>
    <div class="side-of-page hers">
      <h2><span>"{name}’s "</span> <small>{@custody.hers().size}</small></h2>
    </div>
    <ul>
      for kind in Kind.all {
        <li class="lane"><Card kind={kind}/></li>
      }
    </ul>
    if not @custody.yours().is_empty() {
      <p class="last-chance">
        "Hand one over, and you can send a warning with it. If she takes it first, the chance is gone."
      </p>
    }
  </section>
}

view Card(kind: Kind) {
  live game = session.game
  live is_current = @game.scene.kind() == kind and not @game.is_evening()

  <div
    id="card-{kind.name}"
    class="kind"
    class.hers={@game.custody.is_hers(kind)}
    class.current={@is_current}
  >
    <h3><KindIcon kind={kind}/>{kind.label} <Judgment mind={@game.mind} kind={kind}/></h3>
    <p class="standing">{standing(@game.mind, kind)}</p>
    if @game.mind.warning(kind) is some(habit) {
      <p class="parting-words">
        <span class="sr-only">"Your warning: "</span>
        <q>{saying(habit)}</q>
      </p>
    }
    <footer>
      <span class="holder">
        match @game.custody.handover(kind) {
          some(handover)
            if handover.passing == :handed => "You handed it over at {handover.scene.age}"
          some(handover) => "She took it at {handover.scene.age}"
          none if @game.custody.wanted_at(kind) <= @game.scene.age => "Yours, only just"
          none => "Yours until {@game.custody.wanted_at(kind)}"
        }
      </span>
      if @game.allows(:hand_over(kind)) {
        <button
          type="button"
          aria-label="Hand over {kind.name}"
          on.click={questions.ask(:hand_over(kind))}
        >
          "Hand over" <Icon name={icons.arrow_right}/>
        </button>
      }
    </footer>
  </div>
}

fn standing(mind: Mind, kind: Kind) -> Str {
  if mind.advice_on(kind).is_empty() and mind.warning(kind) is none {
    return "You haven’t advised her"
  }

  if mind.asks_for_help(kind) { return "She asks for your advice" }
  if mind.trust(kind) < 0 { "She has stopped listening" } else { "She listens, but won’t ask" }
}

// There's one leaf for each lesson that she has felt.
view Judgment(mind: Mind, kind: Kind) {
  live lessons = mind.judgment(kind)

  <span
    class="judgment"
    role="img"
    aria-label="Judgment: {@lessons.size.with_noun("lesson", "lessons")}"
  >
    for habit in @lessons {
      outcome = mind.felt(habit) else continue
      <span class="pip outcome-{outcome.name}"></span>
    }
  </span>
}
