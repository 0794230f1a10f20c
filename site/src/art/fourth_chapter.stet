// The pictures for Out of Earshot.
import ../rules/past { Past }
import ./person { Person }
import ./scenery {
  At, Casement, Cloud, Frame, House, Moon, Other, Outdoors, Pavement, Room, Scatter, Shelf,
  Shopfront, Spot, Sun, Tree, WallClock, drop, flake,
}
import ./things {
  Bicycle, Book, Car, Coin, Dress, Drum, Paper, Phone, PriceTag, Shirt, Sparkle, Tram, Wrench,
}

pub view Dance(past: Past) {
  <Room wall="plum" floor="brown"/>
  <At x={104} y={284}>
    <path class="white" d="M0 0v-236h96V0z"/>
    <path class="cream" d="M7 0v-229h82V0z"/>
    <circle class="gold" cx="18" cy="-108" r="5"/>
    <path class="red" d="M20-196l58-4l2 30l-58 4z"/>
    <text class="white" x="50" y="-178" font-size="14">"KNOCK"</text>
  </At>
  <Casement x={400} outside="navy" curtains="teal"><Moon x={84} y={44}/></Casement>
  <Poster x={640} y={100} has_drums={past.drummed_at_nine}/>
  <Frame x={730} y={120}><Sparkle x={0} y={0} paint="pink"/></Frame>
  <path
    class="gold line"
    stroke-width="9"
    stroke-dasharray=".1 30"
    d="M220 12q80 50 160 4M560 14q120 66 240 6"
  />
  <Spot pick={0}>
    <g class="gray"><Dress/></g>
    <Sparkle x={-12} y={-28} paint="white"/><Sparkle x={12} y={-42} paint="white"/>
  </Spot>
  <Spot pick={1}><g class="navy"><Dress/></g></Spot>
  <Spot pick={2}>
    <g class="pine">
      <Shirt/>
      <path class="white" d="M-12-97q12 6 24 0L0-58z"/>
      <path class="leaf line" d="M-14-96l-6 16L0-52l20-28l-6-16M0-52v42"/>
      <circle class="gold" cx="6" cy="-42" r="3"/>
    </g>
  </Spot>
}

view Poster(x: Int, y: Int, has_drums: Bool) {
  <Frame x={x} y={y}>
    if has_drums {
      <At x={6} y={24} size={0.45} paint="red"><Drum/></At>
    } else {
      <At x={0} y={18} size={0.5} paint="gold"><Bicycle/></At>
    }
  </Frame>
}

pub view Drums() {
  <Outdoors sky="peach" hills="blush"/>
  <Cloud x={210} y={54} size={0.9}/>
  <Tree x={160} size={1.2} paint="gold"/>
  <Pavement/>
  <Shopfront x={310} name="♪ LOUD & SONS ♪" paint="plum"/>
  <Spot pick={0}>
    <At x={6} y={0} paint="red"><Drum/></At>
    <PriceTag x={14} y={-112} label="$0 today"/>
  </Spot>
  <Spot pick={1}>
    <g class="teal"><Bicycle/></g>
    <g transform="translate(-30 -78) rotate(70) scale(.7)"><Wrench/></g>
    <Coin x={32} y={-98}/>
  </Spot>
  <Spot pick={2}>
    <path class="slate line" stroke-width="4" d="M0-50v30L-20 0M0-20L20 0"/>
    <ellipse class="ink" cy="-52" rx="38" ry="12"/>
    <ellipse class="gray" cy="-56" rx="34" ry="9"/>
    <path class="wood line" stroke-width="5" d="M-44-100L-6-64M44-100L6-64"/>
  </Spot>
}

pub view Party() {
  <Outdoors sky="navy" hills="night" land="pine"/>
  <Scatter mark={flake} count={60} height={170}/>
  <Moon x={170} y={62}/>
  <House x={520} y={236} size={1.5} wall="lilac" roof="plum"/>
  <Tree x={720} size={1.2} paint="teal"/>
  <text class="pink" x="410" y="110" font-size="36">"♪"</text>
  <text class="gold" x="626" y="84" font-size="32">"♫"</text>
  <Pavement paint="gray"/>
  <Spot pick={0}>
    <g class="red"><Car/></g>
    <path class="ink line" stroke-width="13" d="M-17-49h.1M7-49h.1M18-48h.1"/>
    <Cloud x={-48} y={-76} size={0.3} paint="slate"/>
  </Spot>
  <Spot pick={1}><At x={0} y={-54} size={1.5}><WallClock x={0} y={0} hour={9}/></At></Spot>
  <Spot pick={2}>
    <g class="teal"><Tram/></g>
    <text class="white" y="-24" font-size="17">"11:52"</text>
  </Spot>
}

pub view Quarrel(past: Past) {
  <Outdoors sky="gray" hills="slate" land="pine"/>
  <Cloud x={160} y={48} size={1.6} paint="fog"/>
  <Cloud x={700} y={56} size={1.3} paint="fog"/>
  <House x={550} y={284} size={2.3} wall="sand" roof="navy"/>
  <Tree x={350} size={1.1} paint="teal"/>
  <Pavement/>
  <g class="water">
    <ellipse cx="150" cy="336" rx="44" ry="7"/><ellipse cx="630" cy="346" rx="54" ry="6"/>
  </g>
  <g stroke-width="2"><Scatter mark={drop} count={120} paint="sky"/></g>
  <Spot pick={0}>
    <Phone>
      <rect class="sky" x="-18" y="-34" width="40" height="42" rx="8"/>
      if past.asked_about_octopuses {
        <circle class="pink" cx="2" cy="-19" r="9"/>
        <path class="pink line" d="M-4-13q-2 10-10 8M0-11q0 10-5 12M4-11q0 10 5 12M8-13q2 10 10 8"/>
      } else {
        <path class="coral soft" d="M-9-9v-18l7 7h8l7-7v18q-1 10-11 10t-11-10"/>
        <path class="ink line" d="M-3-12h.1M7-12h.1"/>
        <path
          class="ink line"
          stroke-width="1"
          d="M-1-6l3 2l3-2M-7-6l-9-2M-7-4l-9 3M11-6l9-2M11-4l9 3"
        />
      }
      <text class="slate" x="8" y="22" font-size="11">"Read"</text>
    </Phone>
  </Spot>
  <Spot pick={1}>
    <path class="gold" d="M-34 0v-100a34 34 0 0 1 68 0V0z"/>
    <Other x={0} coloring="deep" size={0.56}>
      <Person age={17} hair={:puffs} top="teal" pose={:flat}/>
    </Other>
  </Spot>
  <Spot pick={2}>
    <path class="brown line" stroke-width="7" d="M-30-104h60M-30-4h60"/>
    <path class="gold" d="M-14-76h28L0-56zM-22-8L0-28L22-8z"/>
    <path class="slate line" d="M-24-100q0 30 21 46q-21 16-21 46M24-100q0 30-21 46q21 16 21 46"/>
  </Spot>
}

pub view Exam(past: Past) {
  <Room wall="blush"/>
  <Casement x={330} outside="peach">
    <Sun x={66} y={76} paint="coral"/>
    <path class="water" d="M0 84h130v36H0z"/>
  </Casement>
  <Poster x={560} y={84} has_drums={past.kept_the_band}/>
  <Shelf x={630} y={116}/>
  <At x={150} y={296}>
    <path class="sand" d="M-38 0v-56h76V0zM-26-58v-44h56v44z"/>
    <text class="brown" y="-22" font-size="14">"TO TAKE"</text>
    <text class="brown" x="2" y="-74" font-size="12">"KEEP"</text>
  </At>
  <Spot pick={0}>
    <At x={-10} y={0} paint="navy">
      <Book y={0}/><Book y={-18} tilt={-3}/><Book y={-36} tilt={2}/>
    </At>
    <path class="red" d="M-24-86h32v22q0 10-10 10h-12q-10 0-10-10z"/>
    <path class="red line" d="M8-80q14 4 0 16"/>
    <path class="gray line" d="M-14-94q-5-6 0-10t0-10M-2-94q-5-6 0-10t0-10"/>
    <At x={40} y={-86} size={0.7}><WallClock x={0} y={0} hour={4}/></At>
  </Spot>
  <Spot pick={1}>
    <circle class="coral" cy="-54" r="24"/>
    <path class="water" d="M-62-48H62Q52 0 0 2Q-52 0-62-48"/>
    <path class="white line" d="M-36-34q8 6 16 0t16 0M4-20q8 6 16 0t16 0"/>
    <Sparkle x={-34} y={-92}/><Sparkle x={30} y={-102}/>
  </Spot>
  <Spot pick={2}>
    <Paper/>
    <path class="gold line" stroke-width="9" d="M-22-66h40M-22-34h26"/>
    <path
      class="slate line"
      stroke-width="2"
      d="M-24-82h48M-24-66h48M-24-50h48M-24-34h48M-24-18h30"
    />
  </Spot>
}
