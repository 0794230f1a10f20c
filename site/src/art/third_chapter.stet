// The pictures for Running Alongside.
import ./person { Person }
import ./scenery {
  At, Board, Bunting, Casement, Cloud, Frame, Other, Outdoors, Pavement, Room, Scatter, Shelf,
  Skyline, Spot, Sun, Tree, WallClock, drop, flake,
}
import ./things { Book, Bow, Bus, Car, Coin, Paper, Shirt, Signpost, Sparkle }

pub view Lunch() {
  <Room wall="mint" floor="sand"/>
  <Casement x={110}><Cloud x={60} y={50} size={0.6}/></Casement>
  <Board x={470} paint="navy">
    <text y="-22" font-size="25">"Today"</text>
    <text class="gold" y="10" font-size="19">"Beige, with peas"</text>
    <text class="pink" y="38" font-size="19">"Pink pudding"</text>
  </Board>
  <WallClock x={710} y={70} hour={12}/>
  <Spot pick={0}>
    <Other x={16} coloring="fair" size={0.76}>
      <Person age={10} hair={:bob} top="plum" pose={:flat}/>
      <At x={0} y={-170} size={0.7} paint="pink"><Bow/></At>
    </Other>
    <At x={-32} y={0} size={0.55}><Paper/><text y="-32" font-size="56">"¾"</text></At>
  </Spot>
  <Spot pick={1}>
    <g class="pine"><Book y={0}/></g>
    <g class="gold"><Book y={-17} tilt={3}/></g>
    <g class="plum"><Book y={-35} tilt={-3}/></g>
    <g class="blue"><Book y={-52}/></g>
    <circle class="red" cy="-84" r="15"/>
    <path class="leaf" d="M0-98q2-12 14-10q-2 10-14 10"/>
  </Spot>
  <Spot pick={2}>
    <Other x={0} coloring="deep" size={0.76}><Person age={10} hair={:puffs} top="gold"/></Other>
    <path class="teal soft" d="M-28-84h52v38h-52z"/>
    <circle class="pink" cx="-2" cy="-70" r="9"/>
    <path class="pink line" d="M-8-64q-2 10-10 8M-4-62q0 10-5 12M0-62q0 10 5 12M4-64q2 10 10 8"/>
  </Spot>
}

pub view Hike() {
  <rect class="gray" width="800" height="360"/>
  <path class="slate" d="M60 250L250 70l110 100L490 50l200 170l60-60l50 40v90H60z"/>
  <path
    class="white"
    d="M250 70l36 33l-24-4l-14 14l-12-14l-22 5zM490 50l44 37l-28-3l-16 16l-14-16l-28 4z"
  />
  <Cloud x={120} y={54} size={1.5} paint="fog"/>
  <Cloud x={400} y={40} size={1.2} paint="fog"/>
  <Cloud x={680} y={70} size={1.7} paint="fog"/>
  <path class="pine" d="M0 230Q200 190 400 236T800 214V360H0z"/>
  <path class="leaf" d="M0 280Q240 250 480 274T800 262V360H0z"/>
  <g stroke-width="2" opacity=".7"><Scatter mark={drop} count={60} height={260} paint="sky"/></g>
  <At x={145} y={296} size={0.85} paint="brown"><Signpost label="8 miles"/></At>
  <Spot pick={0}>
    <g class="white"><Shirt/></g>
    <path class="gold line" stroke-width="2" d="M0-94v84M-20-72h12M8-72h12"/>
    <Sparkle x={44} y={-100}/>
  </Spot>
  <Spot pick={1}>
    <g class="blue"><Shirt/></g>
    <path class="red line" stroke-width="6" d="M-25-44h50"/>
    <path class="white line" stroke-width="2" stroke-dasharray="4 5" d="M-26-17h52"/>
    <path
      class="ink line"
      stroke-width="2.5"
      d="M40-10l18-22M52-10L36-32M38-2a4 4 0 1 0 0-.1M54-2a4 4 0 1 0 0-.1"
    />
  </Spot>
  <Spot pick={2}>
    <g class="pine"><Shirt/></g>
    <path class="gold" d="M-11-78h22v14q0 10-11 14q-11-4-11-14z"/>
  </Spot>
}

pub view Pool() {
  <Outdoors/>
  <Sun x={690} y={46}/>
  <Cloud x={520} y={44} size={0.8}/>
  <Skyline paint="lilac" windows="white"/>
  <Pavement/>
  <At x={108} y={296}>
    <path class="slate line" stroke-width="6" d="M0 0v-200"/>
    <circle class="red" cy="-210" r="25"/>
    <text class="white" y="-205" font-size="16">"BUS"</text>
  </At>
  <Spot pick={0}>
    <path
      class="gray line"
      stroke-width="2"
      d="M-48-90l88 88M-48-60l58 58M-48-30l28 28M-18-90l66 66M12-90l36 36M48-90L-40-2M48-60L-10-2M48-30L20-2M18-90l-66 66M-12-90l-36 36"
    />
    <path class="slate line" stroke-width="6" d="M-50-2v-98M50-2v-98M-50-90H50"/>
    <path class="gold soft" d="M0-72l22 38h-44z"/>
    <text class="ink" y="-38" font-size="26">"!"</text>
  </Spot>
  <Spot pick={1}>
    <At x={14} y={-58} size={0.7} paint="teal"><Bus number="41"/></At>
    <At x={-8} y={0} size={0.8} paint="red"><Bus number="7"/></At>
  </Spot>
  <Spot pick={2}><g class="blue"><Car/></g></Spot>
}

pub view Birthday() {
  <Room wall="peach"/>
  <Casement x={470} outside="navy" curtains="plum">
    <Scatter mark={flake} count={24} width={130} height={120}/>
    <path class="sky" opacity=".7" d="M40 70L112 22L104 48L46 80z"/>
    <circle class="white" cx="42" cy="76" r="7"/>
  </Casement>
  <Bunting y={-10}/>
  <At x={720} y={140}>
    <path class="white line" stroke-width="1.5" d="M-22-20q16 50 20 150M20-40q-14 70-22 170"/>
    <ellipse class="teal" cx="-24" cy="-40" rx="22" ry="27"/>
    <ellipse class="pink" cx="22" cy="-62" rx="22" ry="27"/>
  </At>
  <Frame x={370} y={110}><text class="coral" y="13" font-size="38">"12"</text></Frame>
  <Spot pick={0}>
    <At x={-26} y={0} paint="plum"><MysteryBox/></At>
    <At x={26} y={0} paint="teal"><MysteryBox/></At>
    <At x={0} y={-50} paint="pink"><MysteryBox/></At>
  </Spot>
  <Spot pick={1}>
    <path class="brown line" stroke-width="5" d="M0-60L-26-2M0-60L26-2M0-60V-2"/>
    <path class="navy line" stroke-width="20" stroke-linecap="butt" d="M-28-54l62-38"/>
    <path class="gold line" stroke-width="27" stroke-linecap="butt" d="M30-90l12-7"/>
    <path class="gold line" stroke-width="9" d="M-30-53l-12 8"/>
    <Sparkle x={-22} y={-104}/>
  </Spot>
  <Spot pick={2}>
    <path class="slate soft" d="M-52-76L0-108l52 32zM-52-2v-8H52v8z"/>
    <path
      class="gray line"
      stroke-width="12"
      stroke-linecap="butt"
      d="M-38-72v60m25 0v-60m26 0v60m25 0v-60"
    />
    <Coin x={0} y={-88}/>
  </Spot>
}

view MysteryBox() {
  <rect x="-24" y="-48" width="48" height="48" rx="4"/>
  <text class="white" y="-12" font-size="34">"?"</text>
}

pub view Project() {
  <Room wall="sky"/>
  <Casement x={130} curtains="coral"><Sun x={70} y={50}/></Casement>
  <At x={400} y={36}>
    <path class="white" d="M0 0h170v124H0z"/>
    <path class="red" d="M0 0h170v26H0z"/>
    <text class="white" x="85" y="19" font-size="17">"APRIL"</text>
    <path
      class="fog line"
      stroke-width="16"
      stroke-linecap="butt"
      stroke-dasharray="16 6"
      d="M11 44h150M11 66h150M11 88h150M11 110h150"
    />
    <path class="ink line" stroke-width="2" d="M13 38l12 12m0-12l-12 12"/>
    <circle class="red line" cx="19" cy="110" r="13"/>
  </At>
  <Shelf x={630} y={116}/>
  <Spot pick={0}>
    <path class="wood" d="M-52-20q-6-26 20-30q30-2 34 22q2 26-26 27q-24 0-28-19"/>
    <path class="red line" stroke-width="2.5" d="M-34-48q0-60 50-34"/>
    <path class="ink line" stroke-width="2.5" d="M-16-46q0-22 22-18"/>
    <rect class="slate" x="2" y="-84" width="56" height="34" rx="5"/>
    <text class="mint" x="30" y="-61" font-size="18">"4:10"</text>
  </Spot>
  <Spot pick={1}>
    <rect class="plum" x="-44" y="-58" width="88" height="44" rx="12"/>
    <path class="plum line" stroke-width="20" d="M-48-38v24h96v-24"/>
    <path class="lilac line" stroke-width="12" d="M-30-24h24M6-24h24"/>
    <circle class="gold" cy="-100" r="16" opacity=".5"/>
    <path
      class="slate line"
      stroke-width="2.5"
      d="M-6-84q-14-12-9-22a16 16 0 0 1 30 0q5 10-9 22zM-5-78H5"
    />
  </Spot>
  <Spot pick={2}>
    <path class="coral soft" d="M-30-50h60v10h-5l-6 38h-38l-6-38h-5z"/>
    <path class="leaf line" stroke-width="4" d="M0-52q-6-20 2-38"/>
    <path class="leaf" d="M0-80q-28 2-32-24q28-2 32 24M2-88q2-26 30-24q0 26-30 24"/>
  </Spot>
}
