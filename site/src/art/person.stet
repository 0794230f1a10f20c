// Everybody in the book is this one figure, standing on the origin and facing a little to the
// right.

pub type Hair = bunches | ponytail | bob | bun | short | puffs

// Each pose gives a mouth, and a hand and an elbow for each arm. Those are measured from the
// shoulder, in arm's lengths, with x running away from the body.
pub table Pose | mouth: Str         | left: Limb = hanging | right: Limb = hanging {
  calm         | "M-2 10q5 5 11 0"
  wondering    | "M2 12q3 2 6 0"    | _                    | pointing
  delighted    | "M-3 8q7 13 14 0z" | raised               | raised
  flat         | "M-1 12h9"
  upset        | "M-2 14q5 -6 11 0" | hugging              | hugging
  reaching     | "M-2 10q5 5 11 0"  | _                    | held_out
  worried      | "M1 13q3 -3 7 0"   | _                    | held_out
  phoning      | "M-2 10q5 6 11 0"  | _                    | to_ear
  confiding    | "M1 13q3 -3 7 0"   | hugging              | to_ear
}

pub data Limb { joint: (F64, F64), end: (F64, F64) }

fn Limb.tip(self, length: F64) -> (F64, F64) { (@end.0 * length, @end.1 * length) }

fn Limb.curve(self, length: F64) -> Text {
  "M0 0Q{@joint.0 * length} {@joint.1 * length} {@tip(length).0} {@tip(length).1}"
}

const hanging = Limb { joint: (0.3, 0.4), end: (0.3, 0.95) }
const pointing = Limb { joint: (0.5, 0.35), end: (0.95, -0.05) }
const raised = Limb { joint: (0.65, -0.05), end: (0.85, -0.7) }
const hugging = Limb { joint: (0.5, 0.75), end: (-0.15, 0.55) }
const held_out = Limb { joint: (0.35, 0.55), end: (0.9, 0.6) }
const to_ear = Limb { joint: (0.75, 0.35), end: (0.25, -0.35) }

// Knees and ankles are measured from the hip, in leg's lengths.
pub table Stance | back: Limb | front: Limb {
  standing       | straight   | straight
  running        | trailing   | leading
  pedaling       | pushing    | lifting
}

const straight = Limb { joint: (0.0, 0.5), end: (0.0, 1.0) }
const trailing = Limb { joint: (-0.05, 0.7), end: (-0.55, 0.8) }
const leading = Limb { joint: (0.55, 0.35), end: (0.4, 0.97) }
const pushing = Limb { joint: (0.7, 0.35), end: (0.5, 1.25) }
const lifting = Limb { joint: (0.95, -0.05), end: (0.5, 0.8) }

pub const adult = 30

// Growth runs from 0 at three to 13 at sixteen, and a parent is a little taller still.
fn growth(age: Int) -> F64 {
  if age >= adult { 15.0 } else { F64(min(age, 16) - 3) }
}

fn leg_length(age: Int) -> F64 { 30.0 + 4.0 * growth(age) }
fn body_length(age: Int) -> F64 { 46.0 + 2.0 * growth(age) }

pub fn height(age: Int) -> F64 { leg_length(age) + body_length(age) + 52.0 }

pub view Person(
  age: Int,
  hair: Hair,
  top: Literal,
  pose: Pose = :calm,
  legs: Literal = "navy",
  stance: Stance = :standing,
) {
  live hip = -leg_length(age)
  live neck = @hip - body_length(age)
  live head_size = 1.08 - growth(age) * 0.011

  if stance == :standing { <ellipse class="shade" rx="30" ry="5"/> }
  <g transform="translate(-9 {@hip})"><Leg leg={stance.back} age={age} paint={legs}/></g>
  <g transform="translate(9 {@hip})"><Leg leg={stance.front} age={age} paint={legs}/></g>
  <g transform="translate(0 {@neck - 22.0}) scale({@head_size})"><BackHair hair={hair}/></g>
  <path
    class="{top} soft"
    stroke-width="8"
    d="M-21 {@hip}L-15 {@neck + 14.0}q2-10 15-10t15 10L21 {@hip}z"
  />
  <g transform="translate(-15 {@neck + 13.0}) scale(-1 1)">
    <Sleeve arm={pose.left} age={age} top={top}/>
  </g>
  <g transform="translate(0 {@neck - 22.0}) scale({@head_size})"><Head hair={hair} pose={pose}/></g>
  <g transform="translate(15 {@neck + 13.0})"><Sleeve arm={pose.right} age={age} top={top}/></g>
}

view Sleeve(arm: Limb, age: Int, top: Literal) {
  live length = body_length(age) * 0.8
  live curve = arm.curve(@length)

  <path class="shade line" stroke-width="13" d={@curve}/>
  <path class="{top} line" stroke-width="11" d={@curve}/>
  <circle class="skin" cx={arm.tip(@length).0} cy={arm.tip(@length).1} r="6.5"/>
}

view Leg(leg: Limb, age: Int, paint: Literal) {
  live length = leg_length(age) - 9.0

  <path class="{paint} line" stroke-width="12" d={leg.curve(@length)}/>
  <path
    class="ink"
    d="M{leg.tip(@length).0 - 7.0} {leg.tip(@length).1 + 9.0}v-4a7 7 0 0 1 7-7h2q9 2 9 11z"
  />
}

view BackHair(hair: Hair) {
  <g class="hair">
    match hair {
      :bunches => {
        <ellipse cx="-31" cy="-8" rx="12" ry="9" transform="rotate(-30 -31 -8)"/>
        <ellipse cx="31" cy="-8" rx="12" ry="9" transform="rotate(30 31 -8)"/>
      }
      :ponytail => <path d="M-16-24q-26-8-26 20q0 16-8 26q26-2 28-30z"/>
      :bob => <path d="M-28-4a28 27 0 0 1 56 0l3 28q-31 12-62 0z"/>
      :bun => <circle cx="-9" cy="-31" r="12"/>
      :puffs => {
        <circle cx="-22" cy="-24" r="15"/>
        <circle cx="22" cy="-24" r="15"/>
      }
      :short => {}
    }
  </g>
}

view Head(hair: Hair, pose: Pose) {
  <circle class="skin" r="25"/>
  if hair is :short | :puffs {
    <path class="hair" d="M-26 2a26 29 0 1 1 52-4q-3-11-11-13q-16 6-32 1q-4 8-9 16z"/>
  } else {
    <path class="hair" d="M-27 5a27 29 0 1 1 54-3q-12-5-17-17q-12 14-31 13z"/>
    <path class="gold line" stroke-width="4" d="M-20-9l7-7"/>
  }
  <g class="coral" opacity=".35">
    <circle cx="-11" cy="10" r="4.5"/><circle cx="18" cy="10" r="4"/>
  </g>
  <g class="ink" stroke-width="2.2">
    if pose == :delighted {
      <path class="line" d="M-8 3q3-5 6 0M10 3q3-5 6 0"/>
      <path d={pose.mouth}/>
    } else {
      <circle cx="-5" cy="2" r="2.5"/>
      <circle cx="13" cy="2" r="2.5"/>
      <path class="line" d={pose.mouth}/>
    }
  </g>
  if pose == :upset { <path class="water" d="M-7 6q-5 8 0 9q5-1 0-9"/> }
  if pose is :phoning | :confiding {
    <rect class="ink" x="22" y="-12" width="10" height="28" rx="3" transform="rotate(12 26 0)"/>
  }
}

pub fn her_hair(age: Int) -> Hair {
  if age < 7 { :bunches } else if age < 14 { :ponytail } else if age < 18 { :bob } else { :bun }
}
