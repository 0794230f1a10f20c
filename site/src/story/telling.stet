// The words for each scene.
import ../rules/past { Past }
import ../rules/plot { Scene }
import ../rules/turn { Turn }
import ./first_chapter
import ./fourth_chapter
import ./last_chapter
import ./second_chapter
import ./third_chapter

pub data Option { label: Text, result: Text }
pub data Rescue { offer: Text, result: Text }

// The options are in the plot's order. `question` is what she says if she asks for help. A scene
// has a rescue only if its kind can still be yours by then.
pub data Telling {
  title: Text,
  setup: Text,
  question: Text = "",
  options: [Option; 3],
  rescue: Rescue? = none,
}

// The words for what was picked in one turn. `rescue` is what came of stepping in, if you did.
pub data Account { title: Text, label: Text, result: Text, rescue: Text? }

pub fn account_of(turn: Turn, past: Past) -> Account {
  told = telling(turn.scene, past)
  picked = told.options[turn.pick]
  rescue = if turn.was_rescued { told.rescue?.result } else { none }
  Account { title: told.title, label: picked.label, result: picked.result, rescue }
}

// A scene that recalls an earlier pick has a second wording, for when that pick wasn't made.
pub fn telling(scene: Scene, past: Past) -> Telling {
  match scene {
    :socks => first_chapter.socks
    :park => first_chapter.park
    :sandbox => first_chapter.sandbox
    :fair => first_chapter.fair
    :card => first_chapter.card
    :bicycle => second_chapter.bicycle
    :photo => second_chapter.photo
    :skates => second_chapter.skates
    :volcano => second_chapter.volcano(past)
    :clubs => second_chapter.clubs
    :lunch => third_chapter.lunch
    :hike => third_chapter.hike
    :pool => third_chapter.pool(past)
    :birthday => third_chapter.birthday
    :project => third_chapter.project(past)
    :dance => fourth_chapter.dance
    :drums => fourth_chapter.drums
    :party => fourth_chapter.party
    :quarrel => fourth_chapter.quarrel(past)
    :exam => fourth_chapter.exam
    :sleet => last_chapter.sleet
    :tram => last_chapter.tram
    :wheel => last_chapter.wheel
    :shifts => last_chapter.shifts(past)
    :kitchen => last_chapter.kitchen
  }
}
