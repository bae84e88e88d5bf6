// The furniture, which is only there to be looked at.

pub view NightWindow() {
  <svg viewBox="0 0 200 250" aria-hidden="true">
    <path d="M28 220V92a72 72 0 0 1 144 0v128z" fill="#23357a"/>
    <circle cx="128" cy="78" r="34" fill="#ffeec2" opacity=".1"/>
    <path d="M132 56a22 22 0 1 0 18 30 18 18 0 0 1-18-30" fill="#ffeec2"/>
    <path
      d="M62 70h0M80 104h0M78 50h0M146 146h0M118 160h0M66 152h0"
      stroke="#fff6dc"
      stroke-width="3"
      stroke-linecap="round"
    />
    <path d="M28 220v-24l18-14 18 14h14v-16l20-16 20 16v22h12v-12l21-15 21 15v30z" fill="#171c48"/>
    <rect x="146" y="194" width="8" height="9" fill="#ffd98a"/>
    <path
      d="M28 220V92a72 72 0 0 1 144 0v128zM100 20v200M28 126h144"
      fill="none"
      stroke="#4a4284"
      stroke-width="7"
    />
    <rect x="14" y="218" width="172" height="11" rx="4" fill="#5a5198"/>
    <path
      d="M6 10h52c0 70-14 116-34 146 8 30 10 56 8 88H6zM194 10h-52c0 70 14 116 34 146-8 30-10 56-8 88h26z"
      fill="#553a72"
    />
    <path
      d="M24 14q2 80-8 138M40 14q-2 76-20 138M176 14q-2 80 8 138M160 14q2 76 20 138"
      fill="none"
      stroke="#432d5e"
      stroke-width="3"
    />
    <path
      d="M3 9h194M7 157h17M176 157h17"
      stroke="#b8935a"
      stroke-width="5"
      stroke-linecap="round"
    />
  </svg>
}

pub view BedsideLamp() {
  <svg viewBox="0 0 400 520" aria-hidden="true">
    <radialGradient id="lamplight">
      <stop offset="0" stop-color="#ffc774" stop-opacity=".42"/>
      <stop offset="1" stop-color="#ffc774" stop-opacity="0"/>
    </radialGradient>
    <circle cx="200" cy="200" r="200" fill="url(#lamplight)"/>
    <path d="M194 220h12v24c30 14 26 46 12 58h-36c-14-12-18-44 12-58z" fill="#6f9aa6"/>
    <path d="M170 150h60l22 76H148z" fill="#ffdf9e"/>
    <path
      d="M184 150l-10 76M200 150v76M216 150l10 76M234 226v22"
      stroke="#efbf72"
      stroke-width="2"
    />
    <path d="M136 310h128v210h-12V400H148v120h-12z" fill="#553a45"/>
    <rect x="126" y="300" width="148" height="14" rx="5" fill="#7d5651"/>
    <rect x="150" y="330" width="100" height="52" rx="5" fill="#674650"/>
    <circle cx="200" cy="356" r="6" fill="#d6ab68"/>
  </svg>
}
