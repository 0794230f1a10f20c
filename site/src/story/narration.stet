// The sentences that say what she's thinking, and what a scene has changed.
import ../rules/custody { Passing }
import ../rules/game { Game }
import ../rules/habits { Habit, Kind, Outcome }
import ../rules/mind { Verdict }
import ../rules/past { Past }
import ../rules/reasons { Reason, reason }
import ../rules/turn { Turn }
import ./lessons { lesson }
import ./sayings { saying }
import ./telling { account_of, telling }

pub table outcome_label(outcome: Outcome) -> Str {
  :well  => "Went well"
  :so_so => "So-so"
  :badly => "Went badly"
}

// Describes the picture, for someone who can't see it.
pub fn caption(game: Game, past: Past) -> Text {
  if game.current_turn() is some(turn) {
    return "She stands by what was picked: {account_of(turn, past).label}."
  }

  "{telling(game.scene, past).title}. She is {game.scene.age}, and has three things to pick from."
}

pub fn who_decided(turn: Turn) -> Text {
  match turn.role {
    :chose => "You chose for her"
    :advised(pick) if pick == turn.pick => "You advised it, and she chose it"
    :advised(_) => "She heard you out, and chose otherwise"
    :stayed_quiet if turn.scene.chapter == :last => "She chooses"
    :stayed_quiet => "You stayed quiet, and she chose"
  }
}

// Returns none if she only took what was nearest.
pub fn thinking(game: Game, reason: Reason) -> Text? {
  match reason {
    :went_well(habit) | :steering_clear(habit) => recollection(game, habit)
    :your_advice => "She’s willing to take your word for it."
    :your_old_advice => "She remembers something that you said {when_you_said_it(game)}."
    :your_warning(habit) => "She says it to herself, just as you did: “{saying(habit)}”"
    :not_listening => "{grievance(game)} here before, so she isn’t listening."
    :nearest_to_hand => none
  }
}

// What she's thinking before you have said anything.
pub fn why_she_leans(game: Game) -> Text {
  thinking(game, reason(game.mind, game.scene.options, none))
    else "It’s nearest to hand, and she has never felt how it turns out."
}

fn recollection(game: Game, habit: Habit) -> Text? {
  memory = try game.mind.memories.get(habit)
  "She remembers being {memory.age}: “{lesson(habit)}”"
}

fn when_you_said_it(game: Game) -> Str {
  pick = game.current_turn()?.pick else game.leaning()
  is_old = game.mind.advice.any(advice => {
    advice.habit == game.scene.options[pick] and advice.age < game.scene.age - 1
  })

  if is_old { "years ago" } else { "last year" }
}

// Advice also counts against you if she passes it over and does well.
fn grievance(game: Game) -> Str {
  earlier =
    game.turns.filter(turn => turn.scene != game.scene and turn.scene.kind() == game.scene.kind())

  if earlier.any(turn => turn.role == :advised(turn.pick) and turn.outcome() == :badly) {
    "Your advice has let her down"
  } else if earlier.any(turn => turn.turning()?.verdict == :misled) {
    "Your warning has let her down"
  } else {
    "She has done better without your advice"
  }
}

pub fn what_she_learned(game: Game, turn: Turn) -> Text {
  if turn.role == :chose { return "She puts it down to you, and learns nothing." }
  if turn.was_rescued { return "She never felt it, so she learns nothing." }
  is_new = game.turns.count(other => other.habit() == turn.habit() and other.was_felt()) == 1
  if is_new { "She learns: “{lesson(turn.habit())}”" } else { "It’s just as she thought." }
}

table how_advice_looks(was_followed: Bool, verdict: Verdict) -> Str {
  true  | :helped  => "Your advice helped."
  true  | :misled  => "Your advice let her down."
  false | :helped  => "She wishes she had listened."
  false | :misled  => "She was right not to listen."
  _     | :unclear => "Your advice proved nothing either way."
}

table how_warning_looks(verdict: Verdict) -> Str {
  :helped  => "Your warning helped, and counts for you."
  :unclear => "Your warning proved nothing either way, and counts for nothing."
  :misled  => "Your warning let her down. It counts against you, and she drops it."
}

// Returns none if you stayed quiet and no warning turned her, which changes nothing between you.
pub fn what_it_meant_for_you(game: Game, turn: Turn) -> Text? {
  kind = turn.scene.kind()
  var judged = List<Text>()
  if turn.turning() is some(turning) { judged.push(how_warning_looks(turning.verdict)) }
  if turn.advice() is some(advice) {
    judged.push(how_advice_looks(advice.habit == turn.habit(), advice.verdict))
  }

  if not judged.is_empty() {
    asks = if game.mind.asks_for_help(kind) { "would" } else { "wouldn’t" }
    return "{judged.join(" ")} On balance, she {asks} ask you about {kind.name}."
  }

  if turn.role != :chose or game.is_hers() { return none }
  wanted_at = game.custody.wanted_at(kind)
  when = if wanted_at > turn.scene.age { "at {wanted_at}" } else { "any day now" }
  "She’ll want {kind.name} for herself sooner: {when}."
}

pub table her_words(kind: Kind, passing: Passing) -> Str {
  :clothes | :taken  => "I can dress MYSELF."
  :friends | :taken  => "You don’t get to pick my friends."
  :routes  | :taken  => "You don’t have to come with me."
  :money   | :taken  => "It’s my money."
  :time    | :taken  => "I know what time it is."
  :clothes | :handed => "Anything in the whole drawer?"
  :friends | :handed => "Anyone I like?"
  :routes  | :handed => "I get to go in front?"
  :money   | :handed => "To keep? For whatever?"
  :time    | :handed => "So when is bedtime? Oh. I say?"
}

pub fn announcement(kind: Kind, passing: Passing) -> Text {
  match passing {
    :taken => "She has taken over {kind.name}."
    :handed => "You have handed over {kind.name}."
  }
}
