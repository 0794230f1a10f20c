// The pieces that backdrops are built from. A picture is 800 by 360, and people stand on y = 325.
import random
import ../rules/habits { Pick }

pub const ground = 325

pub fn spot_x(pick: Pick) -> Int { 405 + 150 * pick }

// Draws its children around a point of their own, in a color that they can override.
pub view At(x: Int, y: Int, size: F64 = 1.0, paint: Literal = "ink", children: view()) {
  <g class={paint} transform="translate({x} {y}) scale({size})">children()</g>
}

// The place where one of a scene's three options stands. picture.css fades those that weren't
// picked.
pub view Spot(pick: Pick, children: view()) {
  <g class="spot spot-{pick}" transform="translate({spot_x(pick)} {ground})">
    <circle class="white" cy="-58" r="68" opacity=".6"/>
    <ellipse class="shade" rx="48" ry="5"/>
    children()
  </g>
}

pub view Room(wall: Literal, floor: Literal = "wood") {
  <rect class={wall} width="800" height="360"/>
  <path
    class="white line"
    opacity=".22"
    stroke-width="280"
    stroke-linecap="butt"
    stroke-dasharray="18 32"
    d="M8 140H800"
  />
  <rect class={floor} y="284" width="800" height="76"/>
  <rect class="white" y="274" width="800" height="11"/>
  <path
    class="shade line"
    stroke-width="1.5"
    d="M0 306H800M0 334H800M120 286v20M470 286v20M300 306v28M660 306v28M90 334v26M520 334v26"
  />
}

pub view Outdoors(sky: Literal = "sky", hills: Literal = "mint", land: Literal = "grass") {
  <rect class={sky} width="800" height="360"/>
  <path class={hills} d="M0 215Q130 150 290 205T560 190T800 175V360H0z"/>
  <path class={land} d="M0 268Q200 244 420 262T800 252V360H0z"/>
}

pub view Pavement(paint: Literal = "fog") {
  <rect class={paint} y="284" width="800" height="76"/>
  <path
    class="shade line"
    stroke-width="2"
    d="M0 285H800M0 348H800M90 286l-20 62M270 286l-10 62M470 286l6 62M660 286l20 62"
  />
}

// Its children are the view outside, drawn in a box of 130 by 120.
pub view Casement(x: Int, outside: Literal = "sky", curtains: Literal = "gold", children: view()) {
  <At x={x} y={34}>
    <rect class={outside} width="130" height="120"/>
    children()
    <path class="white line" stroke-width="6" d="M0 0h130v120H0zM65 0v120M-8 122h146"/>
    <path class={curtains} d="M-16-8h42q0 60-26 84l4 56h-20zM146-8h-42q0 60 26 84l-4 56h20z"/>
    <path class="brown line" stroke-width="5" d="M-24-9h178"/>
  </At>
}

// Its children are the picture, drawn around the middle.
pub view Frame(x: Int, y: Int, children: view()) {
  <At x={x} y={y}>
    <rect class="brown" x="-36" y="-32" width="72" height="64" rx="3"/>
    <rect class="white" x="-31" y="-27" width="62" height="54"/>
    children()
  </At>
}

pub view Shelf(x: Int, y: Int) {
  <At x={x} y={y}>
    <path class="teal" d="M8 0v-40h13V0z"/>
    <path class="gold" d="M23 0v-32h10V0z"/>
    <path class="plum" d="M35 0v-44h14V0z"/>
    <path class="coral" d="M62 0l-11-34l11-4L73-3z"/>
    <path class="leaf" d="M108-20q-22-12-16-30q14 8 16 24q2-22 18-28q4 22-18 34"/>
    <path class="white" d="M95-22h26l-4 22H99z"/>
    <path class="brown line" stroke-width="6" d="M0 2h135"/>
  </At>
}

pub view WallClock(x: Int, y: Int, hour: Int) {
  <At x={x} y={y}>
    <circle class="red" r="28"/>
    <circle class="white" r="23"/>
    <path class="line" d="M0 0v-18"/>
    <path class="line" stroke-width="4" d="M0 0v-11" transform="rotate({hour * 30})"/>
  </At>
}

pub view Tree(x: Int, y: Int = 272, size: F64 = 1.0, paint: Literal = "leaf") {
  <At x={x} y={y} size={size} paint={paint}>
    <circle cy="-125" r="46"/>
    <circle cx="-36" cy="-92" r="33"/>
    <circle cx="37" cy="-94" r="35"/>
    <path class="brown line" stroke-width="9" d="M0 0v-96"/>
    <path class="brown line" stroke-width="5" d="M0-56l22-26M0-70l-17-20"/>
  </At>
}

pub view Cloud(x: Int, y: Int, size: F64 = 1.0, paint: Literal = "white") {
  <At x={x} y={y} size={size} paint={paint}>
    <path d="M-44 14a15 15 0 0 1 2-30a26 26 0 0 1 48-10a19 19 0 0 1 30 12a14 14 0 0 1 4 28z"/>
  </At>
}

pub view Sun(x: Int, y: Int, paint: Literal = "gold") {
  <circle class={paint} cx={x} cy={y} r="44" opacity=".25"/>
  <circle class={paint} cx={x} cy={y} r="29"/>
}

pub view House(
  x: Int,
  y: Int = 268,
  size: F64 = 1.0,
  wall: Literal = "cream",
  roof: Literal = "red",
) {
  <At x={x} y={y} size={size}>
    <path class={wall} d="M-44 0v-72h88V0z"/>
    <path class="{roof} soft" d="M-52-70L0-112l22 18v-14h11v23l19 15z"/>
    <path class="blue" d="M8 0v-30a11 11 0 0 1 22 0V0z"/>
    <path
      class="gold"
      d="M-32-50h11v11h-11zM-19-50h11v11h-11zM-32-37h11v11h-11zM-19-37h11v11h-11z"
    />
  </At>
}

pub view Bunting(y: Int = 14) {
  <path class="white line" stroke-width="2" d="M0 {y}q200 60 400 0q200 60 400 0"/>
  for flag in 0..20 {
    along = F64(flag % 10) / 10.0 + 0.05
    <path
      class={if flag % 3 == 0 { "coral" } else if flag % 3 == 1 { "gold" } else { "teal" }}
      d="M-12 0h24L0 26z"
      transform="translate({flag * 40 + 20} {F64(y) + 120.0 * along * (1.0 - along)}) rotate({17.0 - 34.0 * along})"
    />
  }
}

// Scatters one mark over a box, for snow, rain or stars.
pub view Scatter(
  mark: Str,
  count: Size,
  width: Int = 800,
  height: Int = 360,
  paint: Literal = "white",
) {
  <path class="{paint} line" d={scattered(mark, count, width, height)}/>
}

// The seed is fixed, so that the picture is the same each time.
fn scattered(mark: Str, count: Size, width: Int, height: Int) -> Text {
  var dice = random.new(7), path = ""
  for _ in 0..count { path.add("M{dice.below(width)} {dice.below(height)}{mark}") }
  path
}

pub const flake = "h.1"
pub const drop = "l-3 9"

pub view Shopfront(x: Int, name: Str, paint: Literal) {
  <At x={x} y={284}>
    <path class="cream" d="M0 0v-260h480V0z"/>
    <path class={paint} d="M0-260h480v46H0zM0 0v-18h480V0z"/>
    <text class="white" x="240" y="-227" font-size="28" letter-spacing="4">{name}</text>
    <path class="sky" d="M18-18v-170h444v170z"/>
    <path
      class="white line"
      opacity=".6"
      stroke-width="9"
      d="M50-110l44-44M74-108l22-22M380-116l36-36"
    />
    for stripe in 0..12 {
      <path
        class={if stripe % 2 == 0 { paint } else { "white" }}
        d="M{stripe * 40}-208h40v24a20 16 0 0 1-40 0z"
      />
    }
  </At>
}

pub view Skyline(paint: Literal, windows: Literal) {
  for tower in 0..10 {
    top = 70 + tower * tower * 37 % 110
    <path class={paint} d="M{tower * 82} 286V{top}h74V286z"/>
    <path
      class="{windows} line"
      stroke-width="10"
      stroke-linecap="butt"
      stroke-dasharray="13 15"
      d="M{tower * 82 + 18} {top + 14}V262m19 0V{top + 14}m19 0V262"
    />
  }
}

// Its children are drawn around the middle of the board.
pub view Board(x: Int, paint: Literal, children: view()) {
  <At x={x} y={96} paint="white">
    <rect class="brown" x="-156" y="-66" width="312" height="132" rx="4"/>
    <rect class={paint} x="-149" y="-59" width="298" height="118"/>
    children()
  </At>
}

pub view Moon(x: Int, y: Int) {
  <path class="cream" d="M{x} {y - 26}a26 26 0 1 0 22 40a24 24 0 0 1-22-40"/>
}

// Someone who faces her, drawn small enough to fit in a Spot.
pub view Other(x: Int, coloring: Literal, size: F64 = 0.75, children: view()) {
  <g class="coloring-{coloring}" transform="translate({x} 0) scale({-size} {size})">children()</g>
}
