// The lines that each ending gives to one pick of her last day.
import ../rules/ending { Contact, Day, contact, last_day, pick_to_tell }
import ../rules/game { Game }
import ../rules/habits { Habit }
import ../rules/mind { Verdict }
import ../rules/turn { Turn }
import ./sayings { saying }

// Returns none until her last day has a pick to tell of.
pub fn retelling(game: Game) -> Text? {
  turn = try pick_to_tell(game)
  way = contact(game.mind)
  told = match way {
    :call => "“{spoken(turn)}”"
    :message => "“{typed(turn)}”"
    :silence => narrated(turn)
  }

  "{lead_in(way, last_day(game))} {told}"
}

table lead_in(way: Contact, day: Day) -> Str {
  :call    | :good => "There’s one part that she tells twice."
  :call    | :hard => "She saves one part for last."
  :message | :good => "A minute later, there’s more."
  :message | :hard => "At midnight it lights up again."
  :silence | :good => "Here is one thing that she might have told you."
  :silence | :hard => "One part of it goes around and around."
}

fn spoken(turn: Turn) -> Text {
  words = deed(turn.habit()).in_her_words
  turning = turn.turning() else return words
  "You told me, ‘{saying(turning.habit)}’ {words} {hindsight(turning.verdict).in_her_words}"
}

// She never types a capital letter, but she has your words exactly.
fn typed(turn: Turn) -> Text {
  words = deed(turn.habit()).in_her_words.lower_ascii()
  turning = turn.turning() else return words
  "you told me, ‘{saying(turning.habit)}’ {words} {hindsight(turning.verdict).in_her_words.lower_ascii()}"
}

fn narrated(turn: Turn) -> Text {
  words = deed(turn.habit()).in_the_books
  turning = turn.turning() else return words
  "You had told her, “{saying(turning.habit)}” {words} {hindsight(turning.verdict).in_the_books}"
}

data Wording { in_her_words: Text, in_the_books: Text }

fn hindsight(verdict: Verdict) -> Wording {
  match verdict {
    :helped => Wording {
      in_her_words: "I’m glad I listened.",
      in_the_books: "She’s glad that she listened.",
    }
    :unclear => Wording {
      in_her_words: "I can’t tell if it helped.",
      in_the_books: "She can’t tell if it helped.",
    }
    :misled => Wording {
      in_her_words: "I wish I hadn’t listened.",
      in_the_books: "She wishes that she hadn’t listened.",
    }
  }
}

// No habit comes up twice on her last day, so each names one option.
fn deed(habit: Habit) -> Wording {
  match habit {
    :ignoring_weather => Wording {
      in_her_words: "I wore the thin coat, in the sleet. I met my new boss with blue lips.",
      in_the_books: "She wore the thin coat in the sleet, and met her new boss with blue lips.",
    }
    :looking_proper => Wording {
      in_her_words: "I wore the blazer. I got there damp, but I looked the part.",
      in_the_books: "She wore the blazer, and got there damp and correct.",
    }
    :dressing_for_it => Wording {
      in_her_words: "I wore my boots and the odd socks, and walked straight through the slush.",
      in_the_books: "She wore her boots and the odd socks, and walked straight through the slush.",
    }
    :cutting_through => Wording {
      in_her_words: "The trams stopped, and I tried an alley. It was all canal. I was fifty minutes late.",
      in_the_books: "When the trams stopped she tried an alley, and it made her fifty minutes late.",
    }
    :asking_the_way => Wording {
      in_her_words: "The trams stopped, and I asked the way at a flower stall. I got there early, with a tulip.",
      in_the_books: "When the trams stopped she asked the way at a flower stall, and got there early, with a tulip.",
    }
    :usual_way => Wording {
      in_her_words: "The trams stopped, and I walked the whole line. I had to slip in at the back.",
      in_the_books: "When the trams stopped she walked the whole line, and had to slip in at the back.",
    }
    :borrowing => Wording {
      in_her_words: "I got a new bike on easy terms. Then I read the small print.",
      in_the_books: "She got a new bicycle on easy terms, and only then read the small print.",
    }
    :mending => Wording {
      in_her_words: "My wheel was buckled, and I trued it myself, for less than a sandwich.",
      in_the_books: "She trued a buckled wheel by herself, for less than a sandwich.",
    }
    :holding_on => Wording {
      in_her_words: "My wheel’s buckled, and I’m walking. At least the rent is safe.",
      in_the_books: "She left her bicycle chained to a railing and walked, and at least the rent is safe.",
    }
    :doing_it_all => Wording {
      in_her_words: "I said yes to the late shift, on top of everything. I ended up crying in a closet.",
      in_the_books: "She said yes to the late shift, on top of everything, and ended up crying in a closet.",
    }
    :saying_no => Wording {
      in_her_words: "My boss asked me to stay late, and I said not tonight. And it was fine!",
      in_the_books: "She told her new boss not tonight, and the sky stayed up.",
    }
    :just_enough => Wording {
      in_her_words: "I stayed an extra hour and skimped my essay. Nobody was thrilled.",
      in_the_books: "She stayed an extra hour and skimped her essay, and nobody was thrilled.",
    }
    :buying_approval => Wording {
      in_her_words: "I paid for my housemates’ taxi. There wasn’t room in it for me.",
      in_the_books: "She paid for her housemates’ taxi, and there wasn’t room in it for her.",
    }
    :keeping_apart => Wording {
      in_her_words: "I had toast in my room, and listened to everybody else.",
      in_the_books: "She had toast in her room, and listened to everybody else.",
    }
    :reaching_out => Wording {
      in_her_words: "I helped my housemate rescue some rice, and we talked for an hour.",
      in_the_books: "She helped a housemate rescue some rice, and they talked for an hour.",
    }
    else => panic("her last day doesn't offer this habit")
  }
}
