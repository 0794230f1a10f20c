// The pictures for A Hand on the Seat.
import ./person { Person }
import ./scenery {
  At, Board, Bunting, Casement, Cloud, House, Other, Outdoors, Pavement, Room, Shelf, Shopfront,
  Spot, Sun, Tree, WallClock,
}
import ./things { Bicycle, Book, Bow, Coin, Drum, PiggyBank, PriceTag, Shirt, StreetMap }

pub view FirstRide() {
  <Outdoors/>
  <Sun x={720} y={60}/>
  <Cloud x={260} y={62}/>
  <House x={70} roof="teal"/>
  <House x={470} y={236} size={0.8} wall="blush" roof="plum"/>
  <House x={590} y={230} size={0.7}/>
  <Tree x={350} y={256} size={0.85}/>
  <Tree x={770} size={0.9} paint="pine"/>
  <Pavement/>
  <At x={285} y={322} size={0.9} paint="gold"><Bicycle/></At>
  <Spot pick={0}>
    <path class="leaf" d="M-62 0v-62Q-10-58 62 0z"/>
    <g class="plum" transform="translate(0 -42) rotate(28) scale(.62)">
      <Bicycle/>
      <path class="teal line" stroke-width="16" d="M-14-70l18-22l14 18"/>
      <path class="navy line" stroke-width="10" d="M-14-66l18 14l-8 24"/>
      <circle class="skin" cx="14" cy="-110" r="16"/>
      <path class="red" d="M-5-110a19 19 0 0 1 38 0z"/>
      <path class="slate line" d="M-50-96h-30M-56-76h-22"/>
    </g>
  </Spot>
  <Spot pick={1}>
    <path class="peach" d="M-46-14v-62h92v62z"/>
    <path class="brown soft" d="M-54-76L0-110l54 34z"/>
    <path
      class="white line"
      stroke-width="9"
      stroke-linecap="butt"
      d="M-32-60h64m0 11h-64m0 11h64m0 11h-64"
    />
    <ellipse class="slate line" stroke-dasharray="6 7" cy="-6" rx="52" ry="10"/>
  </Spot>
  <Spot pick={2}><StreetMap/></Spot>
}

pub view Photo() {
  <Room wall="lilac"/>
  <path class="water" d="M150 30h170v254q20 50-20 56H130q20-20 20-56z"/>
  <Cloud x={210} y={84} size={0.7}/>
  <Cloud x={280} y={128} size={0.45}/>
  <path class="slate line" stroke-width="7" d="M138 30h194"/>
  <Bunting y={-8}/>
  <At x={590} y={150}>
    <path class="slate line" stroke-width="5" d="M0-20v110m0 0l-30 44m30-44l30 44"/>
    <rect x="-36" y="-58" width="72" height="46" rx="7"/>
    <rect x="-14" y="-68" width="28" height="14" rx="3"/>
    <circle class="fog" cy="-35" r="17"/>
    <circle class="blue" cy="-35" r="11"/>
  </At>
  <Spot pick={0}>
    <path class="gold" d="M-8-108l-16 2l6 12l-16 6l10 10l-16 8l12 8l-16 10l12 6l-14 12l30 8z"/>
    <path
      class="leaf soft"
      d="M-62-14q30 2 38-30q6-24 6-44q4-26 30-24q34 0 34 22q0 14-26 14q10 30 6 52l4 22H12l-4-14h-10l-2 14h-18v-10q-24 6-40-2"
    />
    <ellipse class="mint" cx="9" cy="-42" rx="11" ry="20"/>
    <path class="white" d="M18-84l5 7l4-7l5 7l4-7l5 6l3-6z"/>
    <circle class="ink" cx="16" cy="-98" r="3"/>
  </Spot>
  <Spot pick={1}><At x={0} y={-58} size={1.6} paint="pink"><Bow/></At></Spot>
  <Spot pick={2}>
    <g class="navy"><Shirt/></g>
    <path class="white" d="M0-94l-16-7l-6 12q10 12 22-5l16-7l6 12q-10 12-22-5"/>
    <path class="white line" stroke-width="4" d="M0-76h.1M0-62h.1M0-48h.1"/>
  </Spot>
}

pub view Skates() {
  <Outdoors/>
  <Sun x={170} y={62}/>
  <Tree x={60} size={1.15}/>
  <Pavement/>
  <Shopfront x={310} name="TOYS & WHEELS" paint="teal"/>
  <Spot pick={0}>
    <path class="gold soft" d="M-32-84h32v32l30 10q12 6 10 18h-72z"/>
    <path class="white line" d="M-8-74h10M-8-64h10M-4-54l8-4"/>
    <path class="pink line" stroke-width="21" d="M-18-11h.1M26-11h.1"/>
    <PriceTag x={12} y={-102} label="I.O.U."/>
  </Spot>
  <Spot pick={1}>
    <rect class="water" x="-36" y="-94" width="72" height="93" rx="16" opacity=".6"/>
    <rect class="red" x="-29" y="-106" width="58" height="14" rx="4"/>
    <Coin x={-19} y={-15}/><Coin x={2} y={-14}/><Coin x={21} y={-18}/><Coin x={-6} y={-32}/>
    <path class="ink line" stroke-width="2" d="M20-40h14M20-52h14M20-64h14M20-76h14"/>
  </Spot>
  <Spot pick={2}><PiggyBank/></Spot>
}

pub view Volcano() {
  <Room wall="cream"/>
  <Board x={440} paint="pine">
    <path class="line" d="M-128 38l36-68h22l36 68zM-88-38l-8-10M-80-38v-12M-72-38l8-10"/>
    <text x="56" y="-4" font-size="24">"Science Week"</text>
    <path class="line" stroke-width="2" d="M-6 12q60 8 124 0"/>
  </Board>
  <WallClock x={700} y={70} hour={10}/>
  <Shelf x={40} y={80}/>
  <At x={312} y={296}>
    <path class="brown soft" d="M-46 0l20-30l14 10l14 2l16-14L46 0z"/>
    <path class="red line" stroke-width="6" d="M-24-28l12 9l14 2l14-12M-8-18l-4 14"/>
  </At>
  <Spot pick={0}>
    <path class="wood line" stroke-width="15" d="M-42-8v-78M-14-8v-84M14-8v-84M42-8v-78"/>
    <path class="brown line" stroke-width="6" d="M-54-30h108M-54-68h108"/>
    <circle class="red" cx="28" cy="-14" r="14"/>
  </Spot>
  <Spot pick={1}>
    <path class="ink line" stroke-width="2" d="M0-36q-10 14 0 22t-2 14"/>
    <path class="gold" d="M0-40q-36-12-36-46a36 36 0 0 1 72 0q0 34-36 46l6 7H-6z"/>
    <path class="ink line" d="M-12-94v4M12-94v4M-20-76q20 20 40 0z"/>
  </Spot>
  <Spot pick={2}>
    <Other x={14} coloring="golden" size={0.8}>
      <Person age={8} hair={:short} top="leaf" pose={:upset}/>
    </Other>
    <path class="red" d="M-42-112l8 12l14-2l-6 12l8 12l-14-1l-8 13l-5-14l-14-4l12-9z"/>
  </Spot>
}

pub view Clubs() {
  <Room wall="sky"/>
  <Casement x={30} outside="peach" curtains="plum">
    <Tree x={66} y={120} size={0.6} paint="gold"/>
  </Casement>
  <Board x={520} paint="sand">
    for sheet, club in ["Chess", "Swim", "French", "Choir", "Drums"] key sheet {
      <g transform="translate({sheet * 57 - 114} 0) rotate({sheet * 7 % 9 - 4})">
        <path d="M-25-42h50v84h-50z"/>
        <circle class="red" cy="-38" r="3"/>
        <text class="ink" y="-18" font-size="12">{club}</text>
        <path class="gray line" stroke-width="1.5" d="M-17-4h34M-17 9h34M-17 22h34"/>
      </g>
    }
  </Board>
  <Spot pick={0}>
    <g class="plum"><Book y={0}/></g>
    <g class="teal"><Book y={-17} tilt={-5}/></g>
    <path class="red soft" d="M-26-36l56 2l2-26l-56-2z"/>
    <path class="ink" d="M-34-64l6-22l-5-4a9 9 0 1 1 14 0l-5 4l8 22z"/>
    <path class="blue line" stroke-width="4" d="M2-74a9 9 0 1 0 0-.1M22-76a9 9 0 1 0 0-.1"/>
    <path class="ink line" d="M40-92v-26l14 5"/><circle class="ink" cx="35" cy="-92" r="6"/>
  </Spot>
  <Spot pick={1}>
    <path class="slate line" stroke-width="5" d="M-36-2v-44M36-2v-44"/>
    <path class="wood line" stroke-width="9" d="M-50-48h100"/>
    <At x={0} y={-53} size={0.75} paint="blue"><Book y={0}/></At>
    <path class="gold line" stroke-width="5" d="M10-70l18-26"/>
  </Spot>
  <Spot pick={2}><At x={6} y={0} paint="teal"><Drum/></At></Spot>
}
