import ./country { Country }

pub view Flag(land: Country) {
  <svg class="flag" viewBox="0 0 30 20" aria-hidden="true"><Cloth land={land}/></svg>
}

// The flag's shapes, 30 wide and 20 high, for use inside another drawing.
pub view Cloth(land: Country) {
  <g class="tint-{land.hue.name}">
    <rect class="field" width="30" height="20"/>
    <g fill="#fff6e2">
      match land.pattern {
        :cross => <path d="M8 0h4v8h18v4H12v8H8v-8H0V8h8z"/>
        :saltire => <path d="M0 0h3l27 18v2h-3L0 2zM30 0v2L3 20H0v-2L27 0z"/>
        :stripes => <path d="M0 4h30v4H0zM0 12h30v4H0z"/>
        :pale => <path fill-rule="evenodd" d="M10 0h10v20H10zM15 6l3 4-3 4-3-4z"/>
        :chevron => <path d="M0 0h6l12 10L6 20H0l12-10z"/>
        :disc => <circle cx="15" cy="10" r="6"/>
        :bend => <path d="M0 20v-5L23 0h7v5L7 20z"/>
        :diamond => <path d="M15 2l11 8-11 8-11-8z"/>
      }
    </g>
  </g>
}
