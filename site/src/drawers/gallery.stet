// Every dream so far, newest first.
import ../art/picture { Picture }
import ../dreams/scene { Scene }
import ../journal
import ../rules/dream { Dream }
import ../rules/words { show }

// A picture has hundreds of shapes, so a year of them would freeze the page.
const dreams_a_page = 24

pub view Gallery() {
  var start = 0

  fn turn_to(place: Int) {
    @start = place

    // This also scrolls back to the top.
    Window.focus("dream-count")
  }

  for gap in journal.gaps { <p class="unread">{gap.notice}</p> }
  if journal.is_surely_empty {
    <div class="none-yet">
      <Picture motif={:pillow} width="110"/>
      <p>"No dreams yet. Empty the room, and the first will be kept here."</p>
    </div>
  }

  if journal.dreams.is_empty() { return }

  deep = journal.dreams.count(dream => dream.is_deep)
  end = min(@start + dreams_a_page, journal.dreams.size)

  <p id="dream-count" tabindex="-1">
    "{journal.dreams.size.with_noun("dream", "dreams")} so far, {deep.with_commas()} from a deep sleep."
  </p>
  <div class="gallery">
    for i, dream in journal.dreams.reversed()[min(@start, end)..end] key i {
      <Framed dream={dream}/>
    }
  </div>
  if @start > 0 or end < journal.dreams.size {
    <div class="pages">
      <button class="quiet" disabled={@start == 0} on.click={turn_to(@start - dreams_a_page)}>
        "Newer dreams"
      </button>
      <button
        class="quiet"
        disabled={end == journal.dreams.size}
        on.click={turn_to(@start + dreams_a_page)}
      >
        "Older dreams"
      </button>
    </div>
  }
}

view Framed(dream: Dream) {
  <figure>
    <Scene dream={dream}/>
    <figcaption>"Once {dream.figments.map(figment => show(figment.worry)).join(", ")}"</figcaption>
  </figure>
}
