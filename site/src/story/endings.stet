// The words for the end of her day.
import ../rules/ending { Day, contact, last_day, trusted_kinds }
import ../rules/game { Game }
import ../rules/habits { Kind }
import ../rules/past { Past }

pub table evening(day: Day) -> Str {
  :good => "It has been, on the whole, a good day."
  :hard => "It has been a long day, and a good deal of it went wrong."
}

// What she goes by, as she looks at the phone.
pub fn weighing(game: Game) -> Text {
  trusted = trusted_kinds(game.mind)
  if game.mind.advice.is_empty() and game.mind.warnings.size == 0 {
    return "She tries to think what you would say, and finds that she doesn’t know."
  }

  if trusted.is_empty() {
    return "She thinks of the things you’ve told her, and of how they turned out."
  }

  only = if contact(game.mind) == :call { "" } else { ", at least" }
  "She thinks about how you were right about {listed(trusted)}{only}."
}

pub fn listed(kinds: [Kind]) -> Text {
  names = kinds.map(kind => kind.name)
  last = names.last() else return "nothing"
  if names.size == 1 { last } else { "{names[..names.size - 1].join(", ")} and {last}" }
}

pub data Ending { title: Text, words: Text }

pub fn ending_of(game: Game, past: Past) -> Ending {
  food = if past.cooked_the_rice { "rice" } else { "soup" }
  match (contact(game.mind), last_day(game)) {
    (:call, :good) => Ending {
      title: "She Calls",
      words: "You have it before the second ring, and ask what’s wrong. “Nothing’s wrong,” she"
        + " says. “I just had a day, and I wanted to tell you.” It takes an hour. You don’t give"
        + " any advice, and she doesn’t need any.",
    }
    (:call, :hard) => Ending {
      title: "She Calls for Help",
      words: "For a moment there’s only breathing. “I got so much wrong today,” she says. “I"
        + " didn’t even know you could get those things wrong.” You sit down on the stairs. “Start"
        + " at the beginning,” you say, and she does.",
    }
    (:message, :good) => Ending {
      title: "She Sends a Picture",
      words: "It’s the view from her window: a wall, mostly, and a bit of moon. Underneath it says,"
        + " “all fine, talk sunday maybe.” You look at that wall for a very long time.",
    }
    (:message, :hard) => Ending {
      title: "She Almost Calls",
      words: "Three dots appear, and go, and appear again. What comes in the end is, “how long does"
        + " {food} keep.” You tell her. You know that it isn’t the question, and you leave the"
        + " phone by the bed.",
    }
    (:silence, :good) => Ending {
      title: "She Doesn’t Call",
      words: "She sets the alarm, and turns out the light. She has worked out how to do this,"
        + " mostly by falling off, and it doesn’t occur to her that you’d want to hear. She is"
        + " going to be fine. You’ll find that out in December.",
    }
    (:silence, :hard) => Ending {
      title: "She Puts the Phone Down",
      words: "She lays it face down on the blanket, and sits with the day by herself. Nobody is"
        + " coming to put it right. In the morning she’ll know a few things that she"
        + " didn’t, and you won’t hear about any of them.",
    }
  }
}
