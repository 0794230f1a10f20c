// Things that turn up in more than one scene. Each stands on the origin, and takes its main color
// from whatever it's drawn in.

import ./scenery { At }

pub view Sock(trim: Literal = "white") {
  <path d="M-15-80h28v48l17 10a12 12 0 0 1-10 21l-27-12q-8-5-8-15z"/>
  <path class={trim} d="M-16-82h30v12h-30zM24-26l6 4a12 12 0 0 1-10 21l-7-3z"/>
}

pub view Shirt() {
  <path
    class="soft"
    d="M-14-100q14 10 28 0l18 6l18 52l-13 5l-11-30v58h-52v-58l-11 30l-13-5l18-52z"
  />
  <path
    class="shade line"
    stroke-width="2"
    d="M-14-100q14 10 28 0l18 6l18 52l-13 5l-11-30v58h-52v-58l-11 30l-13-5l18-52z"
  />
  <Hanger/>
}

pub view Hanger() {
  <path class="brown line" d="M-16-100L0-109l16 9M0-109v-5q7-3 4-9q-5-4-9 1"/>
}

pub view Sparkle(x: Int, y: Int, paint: Literal = "gold") {
  <path class={paint} d="M{x} {y - 9}q1 8 9 9q-8 1-9 9q-1-8-9-9q8-1 9-9"/>
}

pub view PiggyBank() {
  <g class="pink">
    <ellipse cy="-40" rx="42" ry="32"/>
    <path class="soft" d="M-26-20V-2h12v-18M14-20V-2h12v-18M12-68l14-12l4 20M38-48h12v18H38z"/>
    <path class="line" d="M-41-44q-14 2-10-8q8-2 2 10"/>
  </g>
  <circle class="ink" cx="25" cy="-47" r="2.6"/>
  <path class="ink line" d="M-14-65h16"/>
  <Coin x={-6} y={-88}/>
}

pub view Coin(x: Int, y: Int) {
  <circle class="gold" cx={x} cy={y} r="11"/>
  <circle class="cream line" stroke-width="1.5" cx={x} cy={y} r="7"/>
}

pub view Horse() {
  <path class="line" stroke-width="19" d="M-20-46h34l10-24"/>
  <path class="line" stroke-width="13" d="M24-74l15 9"/>
  <path
    class="line"
    stroke-width="7"
    d="M-24-42l-9 14l-2 14M-14-40l-4 26M12-40l2 26M19-42l14 8l-3 12M22-78l-1-8"
  />
  <path class="brown line" stroke-width="6" d="M17-79l-9 19M-30-50q-12 0-13 16"/>
  <circle class="ink" cx="28" cy="-74" r="2"/>
}

pub view Signpost(label: Str) {
  <path class="brown line" stroke-width="7" d="M0-3v-110"/>
  <path class="soft" d="M-44-104h76l16 15l-16 15h-76z"/>
  <text class="white" x="-2" y="-83" font-size="17">{label}</text>
}

pub view Paper() {
  <rect class="shade" x="-35" y="-98" width="74" height="98" rx="3"/>
  <rect class="white" x="-37" y="-100" width="74" height="98" rx="3"/>
}

pub view Bicycle() {
  <g class="ink line" stroke-width="4">
    <circle cx="-34" cy="-24" r="22"/><circle cx="34" cy="-24" r="22"/>
  </g>
  <path class="line" stroke-width="4.5" d="M-34-24l19-32h39l-28 32zM-4-24l-14-40M34-24l-13-44"/>
  <path class="ink line" stroke-width="5" d="M-26-65h16M21-68l-3-5h-8"/>
}

pub view PriceTag(x: Int, y: Int, label: Str) {
  <g transform="translate({x} {y}) rotate(-8)">
    <path class="red soft" d="M-36-12h72v24h-72l-10-12z"/>
    <circle class="white" cx="-36" r="2.5"/>
    <text class="white" x="3" y="5" font-size="13">{label}</text>
  </g>
}

pub view Book(y: Int, tilt: Int = 0) {
  <g transform="translate(0 {y}) rotate({tilt})">
    <rect x="-40" y="-17" width="80" height="17" rx="4"/>
    <rect class="white" x="-32" y="-13" width="72" height="9"/>
  </g>
}

pub view Drum() {
  <path class="slate line" d="M-22-14L-32 0M22-14L32 0M-46 0v-88"/>
  <path class="gold line" stroke-width="5" d="M-64-84l36-8"/>
  <path class="soft" d="M-22-92l24 2l-2 18l-24-2zM10-90l26-4l3 18l-26 4z"/>
  <circle cy="-38" r="34"/>
  <circle class="cream" cy="-38" r="27"/>
}

pub view StreetMap() {
  <path class="cream" d="M-51-96l34 8l34-8l34 8V-4l-34-8l-34 8l-34-8z"/>
  <path class="sand" d="M-17-88l34-8v84l-34 8z"/>
  <ellipse class="water" cy="-50" rx="20" ry="12"/>
  <path
    class="red line"
    stroke-dasharray="1 7"
    stroke-width="3.5"
    d="M-38-24q-4-52 38-50t36 26t-50 22"
  />
}

pub view Car() {
  <path class="soft" d="M-58-14v-22l20-6l14-24h42l18 24l22 6v22z"/>
  <path class="sky" d="M-30-43l11-18h14v18zM0-43v-18h15l13 18z"/>
  <path class="ink line" stroke-width="26" d="M-32-13h.1M32-13h.1"/>
  <path class="fog line" stroke-width="10" d="M-32-13h.1M32-13h.1"/>
  <circle class="gold" cx="55" cy="-30" r="4"/>
}

pub view Bus(number: Str) {
  <rect x="-58" y="-76" width="116" height="64" rx="10"/>
  <path
    class="sky line"
    stroke-width="22"
    stroke-linecap="butt"
    stroke-dasharray="21 6"
    d="M-51-56h104"
  />
  <path class="ink line" stroke-width="22" d="M-34-11h.1M34-11h.1"/>
  <text class="white" y="-24" font-size="17">{number}</text>
}

pub view Bow() {
  <path class="soft" d="M0 0l-30-17q-7 17 0 34zM0 0l30-17q7 17 0 34z"/>
  <circle r="8"/>
  <circle class="shade" r="8"/>
}

pub view Dress() {
  <path class="soft" d="M-15-100l15 12l15-12l4 16l-6 20l22 56h-70l22-56l-6-20z"/>
  <path class="shade line" stroke-width="5" d="M-12-63h24"/>
  <Hanger/>
}

// Its children are on the screen, which is drawn around the middle.
pub view Phone(children: view()) {
  <At x={0} y={-56}>
    <rect x="-31" y="-54" width="62" height="108" rx="10"/>
    <rect class="white" x="-26" y="-46" width="52" height="90" rx="4"/>
    children()
  </At>
}

pub view Tram() {
  <path class="ink line" d="M0-82l-16-16l16-14M-40-112h80"/>
  <rect x="-54" y="-82" width="108" height="70" rx="18"/>
  <path
    class="cream line"
    stroke-width="24"
    stroke-linecap="butt"
    stroke-dasharray="24 7"
    d="M-43-58h86"
  />
  <path class="ink line" stroke-width="15" d="M-34-10h.1M-16-10h.1M16-10h.1M34-10h.1"/>
  <path class="slate line" d="M-60-1H60"/>
}

pub view Wrench() {
  <path class="slate line" stroke-width="9" d="M0 0v-44"/>
  <path class="slate line" stroke-width="7" d="M-8-64q-6 18 8 18t8-18"/>
}
