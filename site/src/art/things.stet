// Things that turn up in more than one scene. Each stands on the origin, and takes its main color
// from whatever it's drawn in.

pub view Sock(trim: Literal = "white") {
  <path d="M-15-80h28v48l17 10a12 12 0 0 1-10 21l-27-12q-8-5-8-15z"/>
  <path class={trim} d="M-16-82h30v12h-30zM24-26l6 4a12 12 0 0 1-10 21l-7-3z"/>
}

pub view Shirt() {
  <path
    class="soft"
    d="M-14-100q14 10 28 0l18 6l18 52l-13 5l-11-30v58h-52v-58l-11 30l-13-5l18-52z"
  />
  <path
    class="shade line"
    stroke-width="2"
    d="M-14-100q14 10 28 0l18 6l18 52l-13 5l-11-30v58h-52v-58l-11 30l-13-5l18-52z"
  />
  <Hanger/>
}

pub view Hanger() {
  <path class="brown line" d="M-16-100L0-109l16 9M0-109v-5q7-3 4-9q-5-4-9 1"/>
}

pub view Sparkle(x: Int, y: Int, paint: Literal = "gold") {
  <path class={paint} d="M{x} {y - 9}q1 8 9 9q-8 1-9 9q-1-8-9-9q8-1 9-9"/>
}

pub view PiggyBank() {
  <g class="pink">
    <ellipse cy="-40" rx="42" ry="32"/>
    <path class="soft" d="M-26-20V-2h12v-18M14-20V-2h12v-18M12-68l14-12l4 20M38-48h12v18H38z"/>
    <path class="line" d="M-41-44q-14 2-10-8q8-2 2 10"/>
  </g>
  <circle class="ink" cx="25" cy="-47" r="2.6"/>
  <path class="ink line" d="M-14-65h16"/>
  <Coin x={-6} y={-88}/>
}

pub view Coin(x: Int, y: Int) {
  <circle class="gold" cx={x} cy={y} r="11"/>
  <circle class="cream line" stroke-width="1.5" cx={x} cy={y} r="7"/>
}

pub view Horse() {
  <path class="line" stroke-width="19" d="M-20-46h34l10-24"/>
  <path class="line" stroke-width="13" d="M24-74l15 9"/>
  <path
    class="line"
    stroke-width="7"
    d="M-24-42l-9 14l-2 14M-14-40l-4 26M12-40l2 26M19-42l14 8l-3 12M22-78l-1-8"
  />
  <path class="brown line" stroke-width="6" d="M17-79l-9 19M-30-50q-12 0-13 16"/>
  <circle class="ink" cx="28" cy="-74" r="2"/>
}

pub view Signpost(label: Str) {
  <path class="brown line" stroke-width="7" d="M0-3v-110"/>
  <path class="soft" d="M-44-104h76l16 15l-16 15h-76z"/>
  <text class="white" x="-2" y="-83" font-size="17">{label}</text>
}

pub view Paper() {
  <rect class="shade" x="-35" y="-98" width="74" height="98" rx="3"/>
  <rect class="white" x="-37" y="-100" width="74" height="98" rx="3"/>
}
