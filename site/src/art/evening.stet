// The last picture: your kitchen and her room, three hundred miles apart.
import ../rules/ending { Contact, Day }
import ./person { Person, Pose, adult, her_hair }
import ./scenery { At, Frame, Moon, Scatter, flake }
import ./things { Bicycle, Horse }

// There's no contact until she has decided.
table her_pose(contact: Contact?, day: Day) -> Pose {
  some(:call)            | :good => :phoning
  some(:call)            | :hard => :confiding
  some(:silence)         | :good => :calm
  some(:silence)         | :hard => :upset
  some(:message) or none | :good => :reaching
  some(:message) or none | :hard => :worried
}

table your_pose(contact: Contact?) -> Pose {
  some(:call)            => :phoning
  some(:message)         => :reaching
  some(:silence) or none => :flat
}

table caption(contact: Contact?) -> Str {
  none           => "Two lit rooms, far apart. She is looking at her phone."
  some(:call)    => "A golden line joins her room to yours."
  some(:message) => "A message crosses from her room to yours."
  some(:silence) => "Two rooms far apart, with only stars between them."
}

pub view Evening(contact: Contact?, day: Day) {
  <svg class="art evening" viewBox="0 0 800 360" role="img" aria-label={caption(contact)}>
    <rect class="navy" width="800" height="360"/>
    <Scatter mark={flake} count={90} height={250}/>
    <Moon x={404} y={150}/>
    <path class="night" d="M0 280Q200 220 400 270T800 250V360H0z"/>
    <path class="sand line" stroke-dasharray="2 10" d="M270 336q70 6 90-24t70-10t100 34"/>

    <Cutaway x={20} wall="sky" roof="blue"/>
    <Frame x={72} y={160}><At x={0} y={20} size={0.5} paint="gold"><Bicycle/></At></Frame>
    <g class="grayed" transform="translate(160 334) scale(.95)">
      <Person age={adult} hair={:short} top="blue" legs="slate" pose={your_pose(contact)}/>
    </g>
    <path class="brown line" stroke-width="6" d="M206 250h52M232 250v80m-14 0h28"/>
    if contact != :call {
      <rect class="ink" x="218" y="240" width="26" height="7" rx="2"/>
    }

    <Cutaway x={530} wall={if contact == :silence { "lilac" } else { "blush" }} roof="coral"/>
    <Frame x={728} y={160}><At x={0} y={24} size={0.5} paint="peach"><Horse/></At></Frame>
    <rect class="gold" x="680" y="286" width="96" height="30" rx="8"/>
    <path class="brown line" stroke-width="7" d="M682 330v-14h90v14"/>
    <g transform="translate(640 334) scale(-.95 .95)">
      <Person age={19} hair={her_hair(19)} top="coral" pose={her_pose(contact, day)}/>
      if contact is none | some(:message) {
        <rect class="ink" x="64" y="-126" width="15" height="26" rx="3"/>
      }
    </g>

    match contact {
      some(:call) => <path
        class="gold line connection"
        stroke-width="4"
        pathLength="1"
        d="M608 146Q400-30 192 136"
      />
      some(:message) => {
        <g class="note">
          <path class="white soft" stroke-width="10" d="M214 190h52v24h-30l-10 12v-12h-12z"/>
          <path class="coral line" stroke-width="7" d="M226 202h.1M240 202h.1M254 202h.1"/>
        </g>
      }
      some(:silence) | none => {}
    }
  </svg>
}

view Cutaway(x: Int, wall: Literal, roof: Literal) {
  <At x={x} y={0}>
    <rect class={wall} y="100" width="250" height="240"/>
    <rect class="wood" y="320" width="250" height="22"/>
    <path class="{roof} soft" stroke-width="6" d="M-8 100L125 36l133 64z"/>
  </At>
}
