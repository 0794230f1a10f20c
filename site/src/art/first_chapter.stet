// The pictures for Training Wheels.
import ./person { Person }
import ./scenery {
  At, Bunting, Casement, Cloud, Frame, House, Other, Outdoors, Pavement, Room, Scatter, Shelf, Spot,
  Sun, Tree, WallClock, flake,
}
import ./things { Horse, Paper, PiggyBank, Signpost, Sock, Sparkle }

pub view Socks() {
  <Room wall="blush"/>
  <Casement x={260} outside="water">
    <path class="white" d="M0 96q40-26 76-6t54-8v38H0z"/>
    <g stroke-width="5"><Scatter mark={flake} count={26} width={130} height={96}/></g>
  </Casement>
  <Shelf x={610} y={110}/>
  <Frame x={510} y={84}><At x={0} y={24} size={0.5} paint="peach"><Horse/></At></Frame>
  <ellipse class="mint" cx="550" cy="326" rx="235" ry="24"/>
  <g transform="translate(40 284) rotate(8)">
    <path class="red line" stroke-width="9" d="M-10-6v-104M3-6v-110M16-6v-104"/>
    <path
      class="brown line"
      stroke-width="5"
      d="M-22 0v-116q0-14 12-14M28 0v-116q0-14-12-14M-22-26h50M-22-90h50"
    />
  </g>
  <Spot pick={0}>
    <At x={-24} y={0} paint="pink"><Sock/></At>
    <At x={16} y={0} paint="pink"><Sock/></At>
    <Sparkle x={-25} y={-48}/>
    <Sparkle x={16} y={-36}/>
    <Sparkle x={44} y={-84}/>
    <Sparkle x={-8} y={-102}/>
  </Spot>
  <Spot pick={1}>
    <At x={-24} y={0} paint="gray"><Sock trim="slate"/></At>
    <At x={16} y={0} paint="gray"><Sock trim="slate"/></At>
  </Spot>
  <Spot pick={2}>
    <At x={-32} y={0} size={0.9} paint="red"><Sock trim="cream"/></At>
    <At x={14} y={0} size={1.35} paint="pine">
      <Sock trim="gold"/>
      <path class="cream line" stroke-width="2" d="M-13-56l6-6l6 6l6-6l6 6M-13-42l6-6l6 6l6-6l6 6"/>
    </At>
  </Spot>
}

pub view Park() {
  <Outdoors/>
  <Sun x={690} y={66}/>
  <Cloud x={330} y={70}/>
  <Cloud x={540} y={104} size={0.6}/>
  <House x={50} size={1.2}/>
  <Tree x={300} size={0.9}/>
  <At x={620} y={196} size={0.6} paint="red">
    <path class="line" stroke-width="6" d="M-60 0l16-80l16 80M60 0l-16-80l-16 80M-44-80h88"/>
    <path class="slate line" d="M-12-78v54h24v-54"/>
  </At>
  <path class="sand" d="M0 300Q400 284 800 300v46Q400 336 0 350z"/>
  <Spot pick={0}>
    <At x={-14} y={0} size={1.25} paint="white"><Duck/></At>
    <At x={46} y={0} size={0.5} paint="gold"><Duck/></At>
  </Spot>
  <Spot pick={1}>
    <path
      class="pine"
      d="M-62 0q-10-30 2-48q-6-34 24-40q14-24 38-12q28-12 38 14q26 8 20 40q12 20 2 46z"
    />
    <path class="ink" d="M-22 0q-4-56 22-58q26 2 22 58z"/>
    <path
      class="leaf line"
      d="M-44-58l6-8M-20-82l8-3M24-80l8 5M44-46l5 8M-46-24l-4 8M-10-2l-4-20M2-2v-26M12-2l5-18"
    />
  </Spot>
  <Spot pick={2}>
    <path class="fog" d="M-56 0l14-18h84l14 18z"/>
    <g class="blue"><Signpost label="PARK"/></g>
  </Spot>
}

view Duck() {
  <path class="coral line" d="M-6-14l-4 13h8M6-14l4 13h8"/>
  <path class="shade line" stroke-width="2" d="M-34-44q-2 34 32 33q30 0 28-30M-34-44q20 10 40 2"/>
  <path d="M-34-44q20 10 40 2v-16h18q14 46-26 47q-34 1-32-33"/>
  <circle class="shade" cx="15" cy="-62" r="14"/>
  <circle cx="15" cy="-62" r="13"/>
  <path class="coral" d="M26-66l15 5l-15 5z"/>
  <circle class="ink" cx="19" cy="-65" r="2"/>
  <path class="shade line" d="M-16-32q12 14 26 0"/>
}

pub view Sandbox() {
  <Outdoors/>
  <Cloud x={420} y={60}/>
  <Sun x={250} y={62}/>
  <Tree x={40} size={1.3}/>
  <Tree x={740} size={1.2} paint="pine"/>
  <path
    class="white line"
    stroke-width="50"
    stroke-linecap="butt"
    stroke-dasharray="11 9"
    d="M110 246H690"
  />
  <path class="white line" stroke-width="5" d="M106 236H686"/>
  <path class="wood soft" stroke-width="10" d="M210 286H780l30 62H170z"/>
  <path class="sand" d="M216 289H776l26 52H184z"/>
  <Spot pick={0}>
    <Other x={-26} coloring="fair" size={0.92}>
      <Person age={6} hair={:short} top="plum" pose={:flat}/>
    </Other>
    <Other x={28} coloring="golden" size={0.92}>
      <Person age={6} hair={:ponytail} top="teal" pose={:flat}/>
    </Other>
    <path class="wood" d="M-52 2v-50h10v8h9v-8h10v18h46v-18h10v8h9v-8h10V2z"/>
    <path class="brown" d="M-9 2v-13a9 9 0 0 1 18 0V2z"/>
  </Spot>
  <Spot pick={1}>
    <Other x={22} coloring="golden" size={0.9}><Person age={4} hair={:short} top="leaf"/></Other>
    <path class="gold line" stroke-width="7" d="M-50-3h30q6-2 6-12"/>
    <circle class="brown" cx="-37" cy="-16" r="13"/>
    <path class="cream line" stroke-width="2" d="M-37-16q5-2 4 3q-6 6-10-2q0-10 10-8"/>
    <path class="ink line" stroke-width="1.5" d="M-15-18l-2-8M-13-18l3-8"/>
  </Spot>
  <Spot pick={2}>
    <ellipse class="brown" cx="-16" cy="-4" rx="32" ry="9"/>
    <path class="coral soft" d="M14-44h42l-6 42H20z"/>
    <path class="ink line" stroke-width="2" d="M14-44q21-32 42 0"/>
    <path class="blue line" stroke-width="6" d="M-22-26l-10-50m-9 2l18-4"/>
    <path class="blue" d="M-35-30l24-5l3 18q-4 12-20 6z"/>
  </Spot>
}

pub view Fair() {
  <Outdoors sky="peach" hills="blush"/>
  <At x={330} y={150} paint="white">
    <circle class="line" r="88"/>
    <path class="line" stroke-width="7" d="M-46 130L0 0l46 130"/>
    for car in 0..8 {
      <g transform="rotate({car * 45 + 12})">
        <path class="line" d="M0 0v-88"/>
        <circle class={if car % 2 == 0 { "teal" } else { "pink" }} cy="-88" r="13"/>
      </g>
    }
  </At>
  <At x={630} y={284}>
    <path class="cream" d="M-110 0v-110h220V0z"/>
    <path class="red" d="M-124-108L0-190l124 82z"/>
    <path class="white" d="M-76-108L0-190l-28 82zM76-108L0-190l28 82z"/>
    <path class="gold" d="M-1-188v-26l26 9l-23 8v9z"/>
  </At>
  <Pavement paint="sand"/>
  <Bunting/>
  <Spot pick={0}>
    <path class="plum line" stroke-width="7" d="M-16-4l18-70"/>
    <path class="gold soft" d="M10-116l5 20l20 3l-17 11l3 20l-16-13l-18 9l7-19l-14-14l21 1z"/>
    <Sparkle x={-36} y={-96} paint="pink"/><Sparkle x={44} y={-62} paint="teal"/>
  </Spot>
  <Spot pick={1}><PiggyBank/></Spot>
  <Spot pick={2}>
    <path class="gold line" stroke-width="5" d="M0-4v-112"/>
    <At x={0} y={-4} paint="wood"><Horse/></At>
    <path
      class="teal"
      d="M-12-60h20v12a10 10 0 0 1-20 0zM-54-106L0-136l54 30q-13 14-27 0q-13 14-27 0q-13 14-27 0q-13 14-27 0"
    />
    <path class="red line" stroke-width="8" d="M-46-3h92"/>
  </Spot>
}

pub view Card() {
  <Room wall="mint"/>
  <Casement x={250} outside="peach" curtains="teal"><Sun x={84} y={76} paint="coral"/></Casement>
  <WallClock x={480} y={80} hour={5}/>
  <Frame x={600} y={92}>
    <circle class="fog" cy="-4" r="18"/>
    <circle class="fog" cy="-20" r="7"/>
    <circle class="skin" cy="2" r="15"/>
    <path
      class="line"
      stroke-width="1.5"
      d="M-10 0a4 4 0 1 0 0-.1M2 0a4 4 0 1 0 0-.1M-4 9q4 4 8 0"
    />
  </Frame>
  <Frame x={700} y={76}><path class="leaf" d="M-31 27l22-36l14 18l10-10l16 28z"/></Frame>
  <Spot pick={0}>
    <path class="ink line" d="M-30-20l-8 19M30-20l8 19M0-92l-18-24M0-92l22-20"/>
    <rect class="brown" x="-50" y="-92" width="100" height="74" rx="10"/>
    <rect class="water" x="-42" y="-84" width="70" height="58" rx="10"/>
    <path class="gold soft" d="M-22-44v-28l9 8h12l9-8v28q-15 14-30 0"/>
    <path class="ink line" d="M-13-53h.1M-1-53h.1"/>
    <path class="cream line" stroke-width="8" d="M39-72h.1M39-56h.1"/>
  </Spot>
  <Spot pick={1}>
    <Paper/>
    <path
      class="brown line"
      stroke-width="4"
      d="M-22-52l-3 28h5M-10-52l1 28h5M8-52l-1 28h5M20-52l4 28h5"
    />
    <path class="coral line" stroke-width="8" d="M36-6l20-40"/>
    <path class="teal line" stroke-width="8" d="M-54-4h34"/>
    <Sparkle x={-14} y={-78}/><Sparkle x={14} y={-84} paint="pink"/>
  </Spot>
  <Spot pick={2}>
    <path class="fog" d="M-28-84l62-8v84l-62 6z"/>
    <path class="lilac" d="M-28-84l52 6V0l-52-2z"/>
    <path class="leaf line" d="M-2-44v28m0-8l10-8"/>
    <circle class="white" cx="-2" cy="-50" r="13"/><circle class="gold" cx="-2" cy="-50" r="5"/>
  </Spot>
}
