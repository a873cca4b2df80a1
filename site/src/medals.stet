import ./embarrassment { Medals }

pub view MedalRow(won: Medals) {
  <svg class="medals" viewBox="0 0 66 28" height="1em" role="img" aria-label="{won} of 3 medals">
    for medal in 0..3 {
      <g transform="translate({medal * 22 + 11} 0)">
        if medal < won {
          <path d="M-7 0H7L3 13h-6z" fill="#c9302f"/>
          <circle cy="18" r="8" fill="#f7c948" stroke="#b9861c" stroke-width="2"/>
        } else {
          <circle cy="18" r="8" fill="none" stroke="#8d8d99" stroke-dasharray="2.5"/>
        }
      </g>
    }
  </svg>
}
