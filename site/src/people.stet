// The parts that everyone in the scene is made of. A person stands at the origin, about 100 high.

pub type Mood = solemn | pleased | puzzled | uneasy | aghast | blowing

pub table Skin | color: Literal {
  pale         | "#f6d3b8"
  tan          | "#d9a377"
  brown        | "#a56b45"
  deep         | "#7a4b31"
}

pub view Body(coat: Literal, trousers: Literal) {
  <ellipse rx="20" ry="4" fill="#0003"/>
  <path d="M-11-30h22v28h-9v-20h-4v20h-9z" fill={trousers}/>
  <path d="M-14-2h10M4-2h10" stroke="#1b1b26" stroke-width="5" stroke-linecap="round"/>
  <path d="M-18-24v-30q0-14 14-14h8q14 0 14 14v30z" fill={coat}/>
}

// A hat or a beard is drawn relative to the middle of the face. `blush` goes from 0 to 1.
pub view Head(skin: Skin, mood: Mood, blush: F64, children: view()) {
  <g transform="translate(0 -82)" stroke-linecap="round" stroke-linejoin="round">
    <circle r="17" fill={skin.color}/>
    <circle r="17" fill="#f0212f" opacity={blush * 0.6}/>
    <Face mood={mood}/>
    children()
  </g>
}

table brows_and_mouth(mood: Mood) -> Str {
  :solemn  => "M-10-7h6M4-7h6M-4 9h8"
  :pleased => "M-10-8q3-2 6 0M4-8q3-2 6 0M-6 7q6 7 12 0"
  :puzzled => "M-10-5h6M3-10q4-5 8 0M-4 10l8-2"
  :uneasy  => "M-10-9l7 3M10-9l-7 3M-5 11q5-6 10 0"
  :aghast  => "M-11-10q4-4 8-2M11-10q-4-4-8-2"
  :blowing => "M-10-7l6-2M10-7l-6-2M-4 5q-5 4 0 8"
}

view Face(mood: Mood) {
  for x in [-6.5, 6.5] key x > 0.0 {
    if mood == :aghast { <circle cx={x} cy="-2" r="5.5" fill="white"/> }
    <circle cx={x} cy="-2" r="2" fill="#241a1a"/>
  }
  <path d={brows_and_mouth(mood)} fill="none" stroke="#241a1a" stroke-width="1.8"/>
  if mood == :aghast { <ellipse cy="10" rx="4" ry="5.5" fill="#47151b"/> }
}
