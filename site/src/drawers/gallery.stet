// Every dream so far, newest first.
import ../art/picture { Picture }
import ../dreams/scene { Scene }
import ../journal
import ../rules/dream { Dream }
import ../rules/words { show }

pub view Gallery() {
  if journal.dreams.is_empty() {
    <div class="none-yet">
      <Picture motif={:pillow} width="110"/>
      <p>"No dreams yet. Empty the room, and the first will be kept here."</p>
    </div>
    return
  }

  deep = journal.dreams.count(dream => dream.is_deep)

  <p>
    "{journal.dreams.size.with_noun("dream", "dreams")} so far, {deep.with_commas()} from a deep sleep."
  </p>
  <div class="gallery">
    // A picture has hundreds of shapes, so only the rows that are near to being seen are drawn.
    for row, pair in journal.dreams.reversed().chunks(2) key row row_height 240 {
      <div class="pair">
        for place, dream in pair key place { <Framed dream={dream}/> }
      </div>
    }
  </div>
}

view Framed(dream: Dream) {
  <figure>
    <Scene dream={dream}/>
    <figcaption>"Once {dream.figments.map(figment => show(figment.worry)).join(", ")}"</figcaption>
  </figure>
}
