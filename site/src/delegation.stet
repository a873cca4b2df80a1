// The guests, on the palace steps. Their sashes take the color of the element around them.
import ./people { Body, Head, Mood }

pub view Delegation(mood: Mood, blush: F64) {
  // Only the ambassador has a good enough ear to be puzzled by a near miss.
  live others = if mood == :puzzled { Mood.solemn } else { mood }

  <g transform="translate(312 210)"><Attache mood={@others}/></g>
  <g transform="translate(256 222)"><General mood={@others} blush={blush}/></g>
  <g transform="translate(198 234)"><Duchess mood={@others} blush={blush}/></g>
  <g transform="translate(138 246)"><Ambassador mood={mood} blush={blush}/></g>
}

view Sash() { <path class="national" d="M-16-62l7-5 27 34v9h-3z"/> }

// A hat leaps off a head that's aghast.
view Hat(mood: Mood, children: view()) {
  <g class="hat" class.flying={mood == :aghast}>children()</g>
}

view Ambassador(mood: Mood, blush: F64) {
  <Body coat="#262637" trousers="#575a70"/>
  <path d="M-7-68h14l-7 24z" fill="white"/>
  <Sash/>
  <circle cx="10" cy="-54" r="4" fill="#f7c948"/>
  <Head skin={:pale} mood={mood} blush={blush}>
    <path d="M0 3q-9-2-16 3 9 4 16 0 7 4 16 0-7-5-16-3" fill="#8d8d99"/>
    <circle
      class="monocle"
      class.dropped={mood is :uneasy | :aghast}
      cx="-6.5"
      cy="-2"
      r="5.5"
      fill="#ffffff55"
      stroke="#b9861c"
      stroke-width="1.5"
    />
    <Hat mood={mood}>
      <path d="M-21-13v-4h8l-2-25h30l-2 25h8v4z" fill="#262637"/>
      <path class="national" d="M-13-23h26v5h-26z"/>
    </Hat>
  </Head>
}

view Duchess(mood: Mood, blush: F64) {
  <path class="national" d="M-25 0l12-42-3-14q2-12 12-12h8q10 0 12 12l-3 14 12 42z"/>
  <path
    d="M-9-62q9 14 18 0"
    fill="none"
    stroke="white"
    stroke-width="3.5"
    stroke-dasharray="0 4.5"
    stroke-linecap="round"
  />
  <ellipse cy="-84" rx="22" ry="18" fill="#e4e2ec"/>
  <Head skin={:brown} mood={mood} blush={blush}>
    <Hat mood={mood}>
      <path d="M4-22q6-26 26-20-6 14-26 20" fill="#fff6e2"/>
      <path class="national" d="M-29-13q8-6 16-6 0-11 13-11t13 11q8 0 16 6z"/>
    </Hat>
  </Head>
}

view General(mood: Mood, blush: F64) {
  <g transform="scale(1.25 1)"><Body coat="#4d6349" trousers="#39483a"/><Sash/></g>
  <path
    d="M-23-63h8M15-63h8M6-56v0M12-56v0M18-56v0M11-49v0M17-49v0M-14-42v0M-8-36v0"
    stroke="#f7c948"
    stroke-width="5"
    stroke-linecap="round"
  />
  <Head skin={:tan} mood={mood} blush={blush}>
    <Hat mood={mood}>
      <path
        d="M-30-12q14-6 18-17 12-9 24 0 4 11 18 17z"
        fill="#262637"
        stroke="#f7c948"
        stroke-width="1.5"
      />
      <circle class="national" cy="-22" r="5"/>
    </Hat>
  </Head>
}

view Attache(mood: Mood) {
  <g transform="scale(0.8 1)"><Body coat="#6b7090" trousers="#454963"/></g>
  <path class="national" d="M-2-66h4l2 20-4 5-4-5z"/>
  <rect x="8" y="-32" width="22" height="16" rx="2" fill="#7a4a2b"/>
  <Head skin={:deep} mood={mood} blush={0.0}>
    <Hat mood={mood}><path d="M-20-12v-3h6q0-16 14-16t14 16h6v3z" fill="#454963"/></Hat>
  </Head>
}
