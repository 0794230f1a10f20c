// The pictures for Her Own Road. You aren't in any of them.
import ../rules/past { Past }
import ./person { Person }
import ./scenery {
  At, Board, Casement, Cloud, Frame, Moon, Other, Outdoors, Pavement, Room, Scatter, Shelf,
  Shopfront, Skyline, Spot, WallClock, drop,
}
import ./things {
  Bicycle, Book, Car, Coin, Horse, Paper, PiggyBank, PriceTag, Shirt, Sock, Sparkle, Tram, Wrench,
}

pub view Sleet() {
  <Room wall="fog"/>
  <Casement x={340} outside="slate" curtains="teal">
    <g stroke-width="2"><Scatter mark={drop} count={40} width={126} height={110}/></g>
  </Casement>
  <Frame x={100} y={120}><At x={0} y={24} size={0.5} paint="peach"><Horse/></At></Frame>
  <WallClock x={600} y={80} hour={7}/>
  <At x={20} y={300}>
    <path class="brown line" stroke-width="9" d="M4 0v-86M164 0v-56M4-20h160"/>
    <rect class="white" x="10" y="-64" width="44" height="22" rx="10"/>
    <rect class="gold" x="8" y="-48" width="152" height="26" rx="8"/>
  </At>
  <Spot pick={0}>
    <g class="pink"><Shirt/></g>
    <path class="white line" stroke-width="2" d="M-12-97L6-60v50M12-97L0-72"/>
    <Sparkle x={44} y={-100}/>
  </Spot>
  <Spot pick={1}>
    <g class="slate"><Shirt/></g>
    <path class="white" d="M-12-97q12 6 24 0L0-58z"/>
  </Spot>
  <Spot pick={2}>
    <At x={-32} y={-14} paint="red"><Sock trim="cream"/><Boot/></At>
    <At x={16} y={-14} paint="pine"><Sock trim="gold"/><Boot/></At>
  </Spot>
}

view Boot() {
  <path class="brown soft" d="M-17-46h32v18l20 6q8 6 6 30h-58z"/>
  <path class="ink line" stroke-width="7" d="M-17 10h58"/>
}

pub view Trams() {
  <Outdoors sky="fog" hills="fog" land="fog"/>
  <Skyline paint="gray" windows="cream"/>
  <path class="slate line" stroke-width="2" d="M0 40q200 30 400 0q200 30 400 0"/>
  <Pavement/>
  <At x={100} y={292} size={1.5} paint="gold"><Tram/></At>
  <g stroke-width="2"><Scatter mark={drop} count={70}/></g>
  <Spot pick={0}>
    <path class="ink" d="M-22 0v-104h44V0z"/>
    <path class="red" d="M-56 0v-112l40 16v84zM56 0v-112l-40 16v84z"/>
    <path class="gold line" stroke-width="4" d="M-5-30h.1M5-30h.1"/>
    <path
      class="peach line"
      stroke-width="2"
      d="M-50-86l26 8M-50-56l26 2M-50-26l26-4M50-86l-26 8M50-56l-26 2M50-26l-26-4"
    />
  </Spot>
  <Spot pick={1}>
    <Other x={14} coloring="fair" size={0.58}>
      <Person age={19} hair={:bun} top="leaf" pose={:wondering}/>
    </Other>
    <path class="leaf line" d="M-36-28l-12-26M-30-28v-36M-24-28l10-24"/>
    <path class="pink line" stroke-width="15" d="M-49-58h.1M-13-56h.1"/>
    <circle class="red" cx="-30" cy="-68" r="8"/>
    <path class="slate soft" d="M-48-30h36l-5 28h-26z"/>
  </Spot>
  <Spot pick={2}>
    <path class="wood line" stroke-width="6" d="M-50-8H50M-38-34H38M-28-56H28M-19-75H19M-12-90H12"/>
    <path class="slate line" stroke-width="5" d="M-42 0L-5-104M42 0L5-104"/>
  </Spot>
}

pub view Wheel() {
  <Outdoors/>
  <Skyline paint="lilac" windows="white"/>
  <Cloud x={130} y={44}/>
  <Pavement/>
  <Shopfront x={310} name="CYCLES" paint="pine"/>
  <At x={120} y={316} size={1.3} paint="gold"><Bicycle/></At>
  <Spot pick={0}>
    <g class="plum"><Bicycle/></g>
    <PriceTag x={8} y={-100} label="Easy terms"/>
  </Spot>
  <Spot pick={1}>
    <path class="gray line" stroke-width="1.5" d="M-10-90V-6M-52-48h84M-40-78l60 60M20-78l-60 60"/>
    <circle class="ink line" stroke-width="6" cx="-10" cy="-48" r="44"/>
    <g transform="translate(40 -4) rotate(10)"><Wrench/></g>
  </Spot>
  <Spot pick={2}><PiggyBank/></Spot>
}

pub view Shifts(past: Past) {
  <Room wall="sand" floor="brown"/>
  <Casement x={40} outside="plum" curtains="pine">
    <Cloud x={70} y={60} size={0.6} paint="peach"/>
  </Casement>
  <Board x={490} paint="ink">
    <text y="-18" font-size="26">"Coffee"</text>
    <text class="gold" y="14" font-size="18">"Soup of the day"</text>
    <text class="pink" y="40" font-size="18">"Staff wanted"</text>
  </Board>
  <WallClock x={720} y={70} hour={5}/>
  <Spot pick={0}>
    <At x={0} y={0} paint="navy"><Book y={0}/><Book y={-18} tilt={-6}/></At>
    if past.kept_the_band {
      <path class="red soft" d="M-24-40l52-2l3-28l-54-3z"/>
    } else {
      <path class="water soft" d="M-26-66q6-12 18-6q12-8 20 0q14-4 18 6z"/>
      <path class="wood soft" d="M-22-40l48-2l7-23l-62-2z"/>
      <path class="brown line" stroke-width="2" d="M-14-60l2 14M-3-60v14M8-60v14M19-60l-2 14"/>
      <g transform="translate(-34 -34) scale(-.42 .42)" class="pink"><Sock/></g>
    }
    <path class="teal line" stroke-width="6" d="M-34-80l70 6"/>
    <path class="gold" d="M-22-108l26 2l-4 24l-20-2zM10-104l26 2l-5 24l-20-2z"/>
  </Spot>
  <Spot pick={1}>
    <path class="teal soft" stroke-width="16" d="M-40-96h80v48H0l-26 26v-26h-14z"/>
    <text class="white" y="-60" font-size="36">"No."</text>
  </Spot>
  <Spot pick={2}>
    <Paper/>
    <path class="slate line" stroke-width="2" d="M-24-82h48M-24-68h48M-24-54h20"/>
    <At x={34} y={-24} size={0.8}><WallClock x={0} y={0} hour={6}/></At>
  </Spot>
}

pub view Kitchen() {
  <Room wall="mint" floor="sand"/>
  <Casement x={370} outside="navy" curtains="coral"><Moon x={84} y={44}/></Casement>
  <Shelf x={600} y={110}/>
  <At x={50} y={296}>
    <rect class="white" y="-220" width="106" height="220" rx="12"/>
    <path class="gray line" d="M0-146h106M90-186v26M90-130v40"/>
    <path class="gold" d="M12-200h44v26H12zM24-120h48v26H24z"/>
    <text x="34" y="-182" font-size="12">"MINE"</text>
    <text x="48" y="-102" font-size="12">"ALSO"</text>
  </At>
  <Spot pick={0}>
    <g class="gold"><Car/></g>
    <path class="ink" d="M-16-78h26v11h-26z"/>
    <Coin x={-30} y={-100}/><Coin x={0} y={-108}/><Coin x={30} y={-98}/>
  </Spot>
  <Spot pick={1}>
    <ellipse class="water" cy="-8" rx="52" ry="9"/>
    <path class="brown soft" stroke-width="10" d="M-28-16v-46q-14-26 28-26t28 26v46z"/>
    <path class="sand" d="M-27-17v-46q-13-24 27-24t27 24v46z"/>
    <path class="gold soft" d="M-9-58l16-3l3 14l-16 3z"/>
  </Spot>
  <Spot pick={2}>
    <Other x={26} coloring="golden" size={0.58}>
      <Person age={19} hair={:short} top="plum" pose={:worried}/>
    </Other>
    <path class="slate" d="M-52 0v-46h50V0z"/>
    <path class="red soft" d="M-44-68h34v20h-34z"/>
    <Cloud x={-26} y={-86} size={0.3} paint="slate"/>
    <Cloud x={-34} y={-108} size={0.4} paint="gray"/>
  </Spot>
}
