// The words for each scene.
import ../rules/plot { Scene }
import ./first_chapter
import ./second_chapter

pub data Option { label: Text, result: Text }
pub data Rescue { offer: Text, result: Text }

// The options are in the plot's order. `question` is what she says if she asks for help. A scene
// has a rescue only if its kind can still be yours by then.
pub data Telling {
  title: Text,
  setup: Text,
  question: Text = "",
  options: [Option; 3],
  rescue: Rescue? = none,
}

pub fn telling(scene: Scene) -> Telling? {
  match scene {
    :socks => first_chapter.socks
    :park => first_chapter.park
    :sandbox => first_chapter.sandbox
    :fair => first_chapter.fair
    :card => first_chapter.card
    :bicycle => second_chapter.bicycle
    :photo => second_chapter.photo
    :skates => second_chapter.skates
    :volcano => second_chapter.volcano
    :clubs => second_chapter.clubs
    else => none
  }
}
