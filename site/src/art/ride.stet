// The ride that the book is named for, on the cover and along the top of each page.
import ./person { Person, adult, her_hair }
import ./scenery { At, Cloud, House, Outdoors, Sun, Tree }
import ./things { Bicycle }

pub view Rider(age: Int) {
  <At x={0} y={0} size={1.35} paint="gold"><Bicycle/></At>
  <At x={-22} y={-42}>
    <Person age={7} hair={her_hair(age)} top="coral" pose={:reaching} stance={:pedaling}/>
  </At>
}

// With the Rider at the same point, your hand is on the seat.
pub view Runner() {
  <g transform="translate(-140 -5)">
    <g transform="rotate(13)">
      <Person age={adult} hair={:short} top="blue" legs="slate" pose={:reaching} stance={:running}/>
    </g>
  </g>
}

pub view CoverPicture() {
  <svg
    class="art"
    viewBox="0 0 800 300"
    role="img"
    aria-label="A parent lets go of a bicycle’s seat, and a small girl rides on."
  >
    <g transform="translate(0 -56)">
      <Outdoors sky="peach" hills="blush"/>
      <Sun x={660} y={140} paint="white"/>
      <Cloud x={430} y={110}/>
      <Cloud x={130} y={100} size={0.6}/>
      <House x={64} size={1.1}/>
      <Tree x={400} y={262} size={0.6} paint="teal"/>
      <Tree x={756} size={1.1}/>
      <path class="sand" d="M0 304Q400 292 800 304v40Q400 336 0 346z"/>
      <g transform="translate(340 326)">
        <g class="runner"><Runner/></g>
        <g class="rider"><Rider age={6}/></g>
      </g>
    </g>
  </svg>
}
