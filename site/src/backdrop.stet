// The square and the palace. Their colors come from the occasion, by way of backdrop.css.
import ./country { Country }
import ./flag { Cloth }
import ./occasion { Occasion }

pub view Backdrop(occasion: Occasion, guest: Country) {
  <g class="sky-{occasion.name}">
    <linearGradient id="sky" x2="0" y2="1">
      <stop class="zenith" offset="0"/>
      <stop class="horizon" offset="1"/>
    </linearGradient>
    <rect x="-1100" width="2200" height="215" fill="url(#sky)"/>
    <circle class="sun" cx="-470" cy="78" r="30"/>
    <path class="clouds" d="M-690 84h110M-660 70h50M-190 66h120M-150 52h52"/>
    <Town/>
    <rect class="ground" x="-1100" y="210" width="2200" height="50"/>
    <Palace guest={guest}/>
    <path
      class="stone steps"
      d="M110 246h560v15H110zM170 234h490v12H170zM226 222h424v12H226zM284 210h356v12H284z"
    />
    <path class="carpet" d="M70 249H173v-12h56v-12h58v-12h200"/>
    <Crowd/>
    for swag in 0..5 { <Bunting x={110 - 240 * (swag + 1)}/> }
  </g>
}

view Town() {
  for house in 0..28 {
    height = 42 + house * 37 % 45
    <g transform="translate({house * 80 - 1100} {211 - height})">
      <path class="town" d="M0 0l40 {-14 - house * 13 % 24}L81 0v{height}H0z"/>
      <path class="window" d="M18 12h9v14h-9zM53 12h9v14h-9z" opacity="0.4"/>
    </g>
  }
}

view Palace(guest: Country) {
  <rect class="wall" x="110" y="30" width="530" height="204"/>
  for bay in 0..6 {
    <path class="window" d="M{148 + bay * 84} 190v-56a17 17 0 0 1 34 0v56z"/>
    <g transform="translate({141 + bay * 84} 54) scale(1.6)"><Cloth land={guest}/></g>
  }
  for column in 0..7 {
    <path class="stone" d="M{109 + column * 84} 40h28v8h-5v178h5v8h-28v-8h5V48h-5z"/>
  }
  <path class="stone" d="M96 42V28L375-30 654 28v14z"/>
  <path class="wall" d="M160 26L375-18 590 26z"/>
}

view Crowd() {
  for i in 0..40 {
    x = if i < 24 { -430 - i * 28 } else { i * 28 }
    <g class="crowd" transform="translate({x} {254 + i * 7 % 12})">
      <path d="M-16 10v-26q0-14 16-14t16 14v26z"/>
      <circle cy="-39" r="11"/>
      if i % 3 == 0 { <path d="M-15-45v-3h6v-15h18v15h6v3z"/> }
      if i % 4 == 1 {
        <path d="M13-20v-56h2v56z"/>
        <path class="national" d="M15-76h20v14H15z"/>
      }
    </g>
  }
}

view Bunting(x: Int) {
  <path d="M{x} 8q120 44 240 0" fill="none" stroke="#fff6e2"/>
  for i in 1..10 {
    sag = F64(i * (10 - i)) * 0.88
    <path class.national={i % 2 == 1} d="M{x + i * 24 - 8} {8.0 + sag}h16l-8 17z" fill="#fff6e2"/>
  }
}
