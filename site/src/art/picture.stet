// A scene's illustration: its backdrop and options, with the two of you in front.
import ../rules/game { Game }
import ../rules/habits { Outcome }
import ../rules/past { Past }
import ../rules/plot { Scene }
import ../rules/turn { Turn }
import ./first_chapter
import ./fourth_chapter
import ./last_chapter
import ./person { Person, Pose, adult, height, her_hair }
import ./scenery { At, Cloud, ground, spot_x }
import ./second_chapter
import ./things { Sparkle }
import ./third_chapter

const her_first_x = 250

// A result that you've put right is, as far as she knows, nothing much.
fn mood(turn: Turn) -> Outcome? {
  if turn.was_rescued { none } else { turn.outcome() }
}

table pose_for(mood: Outcome?) -> Pose {
  some(:well)  => :delighted
  some(:so_so) => :flat
  some(:badly) => :upset
  none         => :calm
}

fn her_x(game: Game) -> Int {
  turn = game.current_turn() else return her_first_x
  spot_x(turn.pick) - 100
}

// You go with her if you chose or she's hurt, and stand well back once the kind is hers.
fn your_x(game: Game) -> Int {
  if game.is_hers() { return 56 }
  if game.stage is :settled(turn) and (turn.role == :chose or turn.outcome() == :badly) {
    return her_x(game) - 78
  }

  her_first_x - 84
}

fn your_pose(game: Game) -> Pose {
  if game.current_turn() is some(turn) and mood(turn) == :badly { return :worried }
  if game.is_hers() { :calm } else { :reaching }
}

pub view Picture(game: Game, past: Past, description: Str) {
  live age = game.scene.age
  live turn = game.current_turn()
  live picked = if @turn is some(turn) { Int(turn.pick) } else { -1 }

  <svg
    class="art picture picked-{@picked}"
    class.decided={@turn is not none}
    viewBox="0 0 800 360"
    role="img"
    aria-label={description}
  >
    <Backdrop scene={game.scene} past={past}/>
    if game.stage == :deciding {
      <circle class="coral line wish" cx={spot_x(game.leaning())} cy={ground - 58} r="72"/>
    }
    if not game.is_last_chapter() {
      <g
        class="walker you"
        class.far-off={game.scene.chapter == :fourth}
        style.translate="{your_x(game)}px {ground}px"
      >
        <Person age={adult} hair={:short} top="blue" legs="slate" pose={your_pose(game)}/>
      </g>
    }
    <g class="walker her" style.translate="{her_x(game)}px {ground + 4}px">
      if @turn is some(turn) {
        <Person age={@age} hair={her_hair(@age)} top="coral" pose={pose_for(mood(turn))}/>
        <g transform="translate(0 {-height(@age) - 30.0})"><Weather mood={mood(turn)}/></g>
      } else {
        <Person age={@age} hair={her_hair(@age)} top="coral" pose={:wondering}/>
      }
    </g>
  </svg>
}

// The small private weather over her head.
view Weather(mood: Outcome?) {
  if mood == :well {
    <g class="weather sparkles">
      <Sparkle x={-38} y={16}/>
      <At x={0} y={-2} size={1.5}><Sparkle x={0} y={0}/></At>
      <Sparkle x={38} y={14}/>
    </g>
  } else if mood == :badly {
    <g class="weather raincloud">
      <Cloud x={2} y={-8} size={0.6} paint="slate"/>
      <path class="blue line" d="M-14 7l-2 7M1 9l-2 7M16 7l-2 7"/>
    </g>
  }
}

view Backdrop(scene: Scene, past: Past) {
  match scene {
    :socks => <first_chapter.Socks/>
    :park => <first_chapter.Park/>
    :sandbox => <first_chapter.Sandbox/>
    :fair => <first_chapter.Fair/>
    :card => <first_chapter.Card/>
    :bicycle => <second_chapter.FirstRide/>
    :photo => <second_chapter.Photo/>
    :skates => <second_chapter.Skates/>
    :volcano => <second_chapter.Volcano/>
    :clubs => <second_chapter.Clubs/>
    :lunch => <third_chapter.Lunch/>
    :hike => <third_chapter.Hike/>
    :pool => <third_chapter.Pool/>
    :birthday => <third_chapter.Birthday/>
    :project => <third_chapter.Project/>
    :dance => <fourth_chapter.Dance past={past}/>
    :drums => <fourth_chapter.Drums/>
    :party => <fourth_chapter.Party/>
    :quarrel => <fourth_chapter.Quarrel past={past}/>
    :exam => <fourth_chapter.Exam past={past}/>
    :sleet => <last_chapter.Sleet/>
    :tram => <last_chapter.Trams/>
    :wheel => <last_chapter.Wheel/>
    :shifts => <last_chapter.Shifts past={past}/>
    :kitchen => <last_chapter.Kitchen/>
  }
}
