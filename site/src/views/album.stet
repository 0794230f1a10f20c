// Looking back, once the last chapter is over: the whole childhood on one chart.
import icons { Icon }
import ../rules/ending { kinds_for_a_call, last_day_mishaps, trusted_kinds }
import ../rules/game { Game }
import ../rules/habits { Habit, Kind, Outcome }
import ../rules/plot { Scene }
import ../rules/turn { Turn }
import ../session
import ../story/endings { listed }
import ../story/narration
import ../story/sayings { saying }
import ../story/telling { account_of }
import ./kind_icon { KindIcon }
import ./questions
import ./tips { Tips }

table Part     | label: Str {
  chose        | "You chose"
  advised      | "You advised"
  stayed_quiet | "You stayed quiet"
  rescued      | "You stepped in"
  far_away     | "You weren’t there"
}

fn your_part(turn: Turn) -> Part {
  if turn.scene.chapter == :last { return :far_away }
  if turn.was_rescued { return :rescued }
  match turn.role {
    :chose => :chose
    :advised(_) => :advised
    :stayed_quiet => :stayed_quiet
  }
}

fn percent_at(age: Int) -> F64 {
  F64(age - Scene.socks.age) * 100.0 / F64(Scene.kitchen.age - Scene.socks.age)
}

fn letting_go(game: Game) -> Text {
  handed = Kind.all.filter(kind => game.custody.handover(kind)?.passing == :handed)
  taken = Kind.all.filter(kind => not handed.has(kind))
  if handed.is_empty() { return "You handed nothing over. She took it all anyway." }

  if taken.is_empty() {
    return "You handed over everything before she had to take it."
  }

  "You handed over {listed(handed)}. She took {listed(taken)}."
}

pub view Album() {
  live game = session.game
  live trusted = trusted_kinds(@game.mind).size

  <section id="album" class="sheet album" aria-labelledby="album-title">
    <h2 id="album-title" tabindex="-1">"Looking back"</h2>
    <p class="prose">{letting_go(@game)}</p>
    <div class="chart">
      for kind in Kind.all { <Lifeline kind={kind}/> }
      <div class="ages" aria-hidden="true">
        for age in 3..=19 by 4 { <span style.left="{percent_at(age)}%">{age}</span> }
      </div>
    </div>
    <Legend/>
    <ul class="figures">
      <li>
        <strong>"{@trusted} of 5"</strong>
        " kinds in which she would ask your advice. It takes {kinds_for_a_call} for her to call, and 1 for her to write."
      </li>
      <li>
        <strong>{@game.mind.memories.size}</strong>
        " lessons that she felt for herself, {@game.mind.memories.count((_, memory) => memory.outcome == :badly)} of them the hard way."
      </li>
      <li>
        <strong>"{last_day_mishaps(@game)} of 5"</strong>
        " choices went badly on her day alone. She never repeats a mistake that she has felt."
      </li>
    </ul>
    <button type="button" class="onward" on.click={questions.ask(:start_over)}>
      "Raise another"
    </button>
    <Tips/>
  </section>
}

view Lifeline(kind: Kind) {
  handover = session.game.custody.handover(kind) else return

  <div id="lifeline-{kind.name}" class="lifeline">
    <h3><KindIcon kind={kind}/>{kind.label} <small>" hers at {handover.scene.age}"</small></h3>
    <div class="years" style.--crossing="{percent_at(handover.scene.age)}%">
      for turn in session.game.turns key turn.scene {
        if turn.scene.kind() == kind { <Mark turn={turn}/> }
      }
      if session.game.mind.warning(kind) is some(habit) {
        <Flag habit={habit} age={handover.scene.age}/>
      }
    </div>
  </div>
}

// This stands above the line, since a pick is often marked at the same age.
view Flag(habit: Habit, age: Int) {
  live summary = "Age {age}: You warned her, “{saying(habit)}”"

  <span
    id="flag-{habit.kind.name}"
    class="flag"
    style.left="{percent_at(age)}%"
    role="img"
    tabindex="0"
    aria-label={@summary}
    data-tip={@summary}
  >
    <Icon name={icons.flag}/>
  </span>
}

// Whether the same kind comes up again a year later, which a narrow chart has no room for.
fn is_crowded(scene: Scene) -> Bool {
  Scene.all.any(later => later.kind() == scene.kind() and later.age == scene.age + 1)
}

view Mark(turn: Turn) {
  live account = account_of(turn, session.past)
  live was_turned = turn.turning() is not none
  live turned = if @was_turned { " Your warning turned her." } else { "" }
  live summary = "Age {turn.scene.age}: {@account.label}. {your_part(turn).label}.{@turned} {narration.outcome_label(turn.outcome())}."

  <span
    id="mark-{turn.scene.name}"
    class="mark outcome-{turn.outcome().name}"
    class.turned={@was_turned}
    class.crowded={is_crowded(turn.scene)}
    style.left="{percent_at(turn.scene.age)}%"
    role="img"
    tabindex="0"
    aria-label={@summary}
    data-tip={@summary}
  >
    <PartIcon part={your_part(turn)}/>
  </span>
}

view PartIcon(part: Part) {
  match part {
    :chose => <Icon name={icons.hand}/>
    :advised => <Icon name={icons.message_circle}/>
    :stayed_quiet => <Icon name={icons.ear}/>
    :rescued => <Icon name={icons.life_buoy}/>
    :far_away => <Icon name={icons.bike}/>
  }
}

view Legend() {
  <ul class="legend">
    for part in Part.all { <li><PartIcon part={part}/>{part.label}</li> }
    if session.game.mind.warnings.size > 0 {
      <li><Icon name={icons.flag}/>"You warned her"</li>
      <li><span class="ring"></span>"Your warning turned her"</li>
    }
    for outcome in Outcome.all {
      <li><span class="pip outcome-{outcome.name}"></span>{narration.outcome_label(outcome)}</li>
    }
  </ul>
}
