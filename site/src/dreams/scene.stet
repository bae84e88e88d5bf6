// The picture of a dream.
import locale
import ../art/comforts
import ../art/picture { Shapes, drawing_of }
import ../art/shapes { Drawing }
import ../rules/dream { Dream, Figment }
import ../rules/words { show }
import ./staging { Sky, Spot, height, width }

pub view Scene(dream: Dream) {
  live sky = staging.sky_of(dream)

  <div class="canvas">
    <svg
      class="scene"
      viewBox="0 0 {width} {height}"
      style.background="linear-gradient({@sky.top}, {@sky.horizon} 80%)"
      role="img"
      aria-label="A dream of {locale.list(dream.figments.map(figment => figment.noun))}"
    >
      <Backdrop dream={dream} sky={@sky}/>
      <g class="sailing"><Placed drawing={comforts.sleeper} spot={staging.bed_spot(dream)}/></g>
      for place, figment in dream.figments key place {
        <Apparition figment={figment} spot={staging.spot_of(dream, place)}/>
      }
    </svg>
  </div>
}

view Backdrop(dream: Dream, sky: Sky) {
  <g>
    if dream.is_deep {
      <g class="aurora">
        <path d="M-40 130C120 0 260 150 420 70S700 110 840 10" stroke="#7dffc8"/>
        <path d="M-40 70C160-20 280 90 440 20s260 20 400-50" stroke="#f59cff"/>
      </g>
    }
    for i, star in staging.scatter(dream, 50) key i {
      <circle
        class="star"
        cx={star.x}
        cy={star.y}
        r={F64(star.size) / 18.0}
        style.animation-delay="{i * -370}ms"
      />
    }
    <g opacity=".3">
      for i, spot in staging.scatter(dream, 11) key i {
        <Placed drawing={drawing_of(dream.figments[i % dream.figments.size].motif)} spot={spot}/>
      }
    </g>
    <path d="M0 270q110-60 250-10t280-6 270 0v146H0z" fill={sky.far} opacity=".5"/>
    <path d="M0 284q140 30 290-4t290 4 220-14v130H0z" fill={sky.far}/>
    <path d="M0 326q180-34 400-10t400-4v88H0z" fill={sky.near}/>
  </g>
}

view Apparition(figment: Figment, spot: Spot) {
  live drawing = drawing_of(figment.motif)

  <g class="figment" data-motif={figment.motif.name} style.animation-delay="{spot.x * -9}ms">
    if figment.is_plural() {
      for side in [-1, 1] {
        <Placed
          drawing={@drawing}
          spot={Spot {
            x: spot.x + side * spot.size / 2,
            y: spot.y + spot.size / 5,
            size: spot.size * 2 / 5,
          }}
        />
      }
    }
    <Placed drawing={@drawing} spot={spot}/>
    <text x={spot.x} y={spot.y + spot.size / 2 + 8} dy=".75em">{show(figment.word)}</text>
  </g>
}

view Placed(drawing: Drawing, spot: Spot) {
  <g transform="translate({spot.x} {spot.y}) scale({F64(spot.size) / 100.0}) translate(-50 -50)">
    <Shapes drawing={drawing}/>
  </g>
}
