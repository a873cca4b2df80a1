// The band and its conductor, on the left of the scene.
import math { pi }
import ./people { Body, Head, Mood, Skin }

const brass = "#f7c948"
const dull_brass = "#b9861c"

// `beat` counts beats, and everyone moves in time with it.
pub view Band(beat: F64, mood: Mood, blush: F64) {
  live lift = (beat * pi).sin().abs()

  <g stroke-linecap="round" stroke-linejoin="round">
    <Bandsman x={-345} skin={:tan} lift={@lift} blush={blush}><Drum lift={@lift}/></Bandsman>
    <Bandsman x={-268} skin={:pale} lift={@lift} blush={blush}><Sousaphone/></Bandsman>
    <Bandsman x={-130} skin={:tan} lift={@lift} blush={blush}><Cornet/></Bandsman>
    <Bandsman x={-208} skin={:deep} lift={@lift} blush={blush}><Trombone beat={beat}/></Bandsman>
    <Conductor lift={@lift} mood={mood} blush={blush}/>
  </g>
}

view Bandsman(x: Int, skin: Skin, lift: F64, blush: F64, children: view()) {
  <g transform="translate({x} 246) scale(1 {0.98 + lift * 0.035})">
    <Body coat="#c9302f" trousers="#1f2752"/>
    <path d="M-8-58h16M-8-50h16M-8-42h16" stroke={brass} stroke-width="2"/>
    <path d="M-18-34h36v5h-36z" fill="#fff6e2"/>
    <Head skin={skin} mood={:blowing} blush={blush}><Shako/></Head>
    children()
  </g>
}

view Shako() {
  <ellipse cy="-42" rx="4" ry="10" fill="#fff6e2"/>
  <path d="M-14-12l-2-23h32l-2 23h7v2h-35z" fill="#1f2752"/>
  <circle cy="-24" r="4" fill={brass}/>
}

view Conductor(lift: F64, mood: Mood, blush: F64) {
  <g transform="translate(-38 232)">
    <path d="M-26 0h52v16h-52z" fill="#7a4a2b"/>
    <g transform="translate(-14 -60) rotate({lift * 45.0 - 10.0})">
      <path d="M0 0l-15-9" stroke="#f4efe4" stroke-width="9"/>
      <path d="M-19-11l-16-20" stroke="#241a1a" stroke-width="2"/>
      <circle cx="-19" cy="-11" r="5" fill={Skin.brown.color}/>
    </g>
    <Body coat="#f4efe4" trousers="#1f2752"/>
    <path d="M-19-63h8M11-63h8M0-55v0M0-45v0M0-35v0" stroke={dull_brass} stroke-width="5"/>
    <Head skin={:brown} mood={mood} blush={blush}>
      <Shako/>
      if mood != :pleased { <path d="M22-10q7 11 0 11t0-11" fill="#bfeaff"/> }
    </Head>
  </g>
}

view Drum(lift: F64) {
  <circle cx="20" cy="-40" r="26" fill="#fff6e2" stroke="#1f2752" stroke-width="5"/>
  <circle cx="20" cy="-40" r="11" fill="none" stroke="#c9302f" stroke-width="3"/>
  <g transform="translate(-12 -44) rotate({-lift * 50.0})">
    <path d="M0 0h26" stroke="#7a4a2b" stroke-width="3"/>
    <circle cx="28" r="6" fill="#d8c39a"/>
    <circle r="5" fill="white"/>
  </g>
}

view Sousaphone() {
  <path d="M-24-112C-40-60-20-30 8-34S26-66 0-64" fill="none" stroke={brass} stroke-width="11"/>
  <path d="M2-64v-9" stroke={dull_brass} stroke-width="3"/>
  <circle cx="-24" cy="-128" r="27" fill={brass}/>
  <circle cx="-22" cy="-127" r="18" fill={dull_brass}/>
  <circle cx="-22" cy="-125" r="8" fill="#5e410b"/>
  <circle cx="10" cy="-38" r="5" fill="white"/>
}

view Trombone(beat: F64) {
  live reach = 42.0 + 12.0 * (beat * pi / 2.0).sin()

  <path d="M4-73h{@reach}a4 4 0 0 1 0 8H14v-18h14" fill="none" stroke={brass} stroke-width="3"/>
  <path d="M24-85q12 0 18-9v22q-6-9-18-9z" fill={brass}/>
  <ellipse cx="42" cy="-83" rx="3" ry="11" fill={dull_brass}/>
  <circle cx={@reach - 16.0} cy="-67" r="5" fill="white"/>
}

view Cornet() {
  <path d="M4-73h26M14-73v9h14v-9M17-74v-6M22-74v-6" fill="none" stroke={brass} stroke-width="3.5"/>
  <path d="M28-75q10 0 15-8v20q-5-8-15-8z" fill={brass}/>
  <ellipse cx="43" cy="-73" rx="3" ry="10" fill={dull_brass}/>
  <circle cx="19" cy="-64" r="5" fill="white"/>
}
