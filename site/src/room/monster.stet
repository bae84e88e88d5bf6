// The creature that carries a worry's letters.

pub type Mood = cross | muddled | startled | hopeful | knotted

table Body | outline: Str                                  | trim: Str {
  horned   | "M18 130C8 70 26 26 70 26s62 44 52 104z"      | "M36 46Q16 30 24 6q8 20 30 24zM104 46q20-16 12-40-8 20-30 24z"
  shaggy   | "M20 130l-10-16 10-8-12-16 13-6-9-18 15-2-4-20 16 3 3-19 15 9 13-17 13 17 15-9 3 19 16-3-4 20 15 2-9 18 13 6-12 16 10 8-10 16z" | ""
  eared    | "M20 130C14 90 18 34 70 34s56 56 50 96z"      | "M30 66Q2 44 6 12q34 4 50 28zM110 66q28-22 24-54-34 4-50 28z"
  dripping | "M20 130C4 84 34 58 52 38 62 27 64 16 60 4c36 14 78 70 60 126z" | "M112 22q12 16 0 18-12-2 0-18M26 30q9 13 0 14-9-1 0-14"
  boxy     | "M20 130l2-76q1-20 22-21h52q21 1 22 21l2 76z" | "M50 36l-8-18a7 7 0 1 1 4-1l10 19zM90 36l8-18a7 7 0 1 0-4-1L84 36z"
}

table mouth(mood: Mood) -> Str {
  :cross    => "M50 108q20-22 40 0-20-6-40 0z"
  :muddled  => "M52 102q6-7 12 0t12 0 12 0q-6-4-12 3t-12-1-12-2z"
  :startled => "M63 103a7 9 0 1 0 14 0 7 9 0 1 0-14 0"
  :hopeful  => "M54 95q16 5 32 0-3 17-16 17T54 95z"
  :knotted  => "M52 105l36-5v2l-36 5z"
}

table brows(mood: Mood) -> Str {
  :cross                => "M38 56l25 11M102 56l-25 11"
  :muddled              => "M40 60h22M78 53q11-9 22-1"
  :startled or :hopeful => "M42 55q9-8 19-4M98 55q-9-8-19-4"
  :knotted              => "M40 60l20-8M100 60l-20-8"
}

// Any five looks in a row have different shapes and colors.
pub view Monster(look: Int, mood: Mood) {
  live hue = 170 + look * 73 % 180
  live body = Body.all[look % Body.all.size]

  <svg
    class="monster {mood.name}"
    viewBox="0 0 140 130"
    aria-hidden="true"
    style.animation-delay="{look % 5 * -900}ms"
  >
    <path d={@body.trim} fill="hsl({@hue} 38% 68%)"/>
    <path d={@body.outline} fill="hsl({@hue} 30% 47%)"/>
    <ellipse cx="70" cy="132" rx="36" ry="18" fill="white" opacity=".1"/>
    <path class="cheeks" d="M33 92h6M101 92h6"/>
    for x in [52, 88] { <Eye x={x} mood={mood}/> }
    <path class="brows" d={brows(mood)}/>
    <path class="mouth" d={mouth(mood)}/>
    if mood == :cross {
      <path d="M58 107l4-10 4 9zM74 106l4-9 4 10z" fill="#fff6dc"/>
    }
  </svg>
}

view Eye(x: Int, mood: Mood) {
  // A muddled worry looks two ways at once.
  live gaze = if mood == :muddled and x > 70 { -4 } else { 3 }

  <g class="eye">
    <circle cx={x} cy="74" r="12" fill="#fff0bd"/>
    if mood == :knotted {
      <path class="spiral" d="M{x} 74a2 2 0 0 1 4 0 4 4 0 0 1-8 0 6 6 0 0 1 12 0 8 8 0 0 1-8 8"/>
    } else {
      <circle cx={x} cy={74 + @gaze} r={if mood == :hopeful { 7 } else { 4 }} fill="#241f45"/>
    }
  </g>
}
