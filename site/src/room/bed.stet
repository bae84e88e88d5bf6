// The bed, as it's seen from the pillow. Its children lie on the quilt.

pub view Bed(children: view()) {
  <section class="bed">
    <Footboard/>
    <div class="quilt">children()</div>
  </section>
}

view Footboard() {
  <svg viewBox="0 0 1000 76" aria-hidden="true">
    <path d="M50 76V34Q500-14 950 34v42z" fill="#5c3f47"/>
    <path d="M50 34Q500-14 950 34" fill="none" stroke="#8a5f55" stroke-width="13"/>
    for x in [50, 950] {
      <rect x={x - 13} y="0" width="26" height="120" rx="6" fill="#8a5f55"/>
      <circle cx={x} cy="-14" r="19" fill="#a5745f"/>
      <circle cx={x - 6} cy="-20" r="5" fill="#d9a883"/>
    }
    // The two bumps are the sleeper's feet.
    <path
      d="M70 78q150-16 320-14c24-2 24-36 50-36s28 30 60 30 34-30 60-30 26 34 50 36q170-2 320 14z"
      fill="#34497f"
    />
    <path
      d="M420 50q6-15 20-15M580 50q-6-15-20-15"
      fill="none"
      stroke="#566fae"
      stroke-width="3"
      stroke-linecap="round"
    />
  </svg>
}
