// Every dream so far, newest first.
import ../art/picture { Picture }
import ../dreams/scene { Scene }
import ../journal
import ../rules/words { show }

pub view Gallery() {
  if journal.dreams.is_empty() {
    <div class="none-yet">
      <Picture motif={:pillow} width="110"/>
      <p>"No dreams yet. Empty the room, and the first will be kept here."</p>
    </div>
    return
  }

  deep = journal.dreams.count(dream => dream.is_deep)

  <p>"{journal.dreams.size.with_noun("dream", "dreams")} so far, {deep} from a deep sleep."</p>
  <div class="gallery">
    for i, dream in journal.dreams.reversed() key i {
      <figure>
        <Scene dream={dream}/>
        <figcaption>
          "Once {dream.figments.map(figment => show(figment.worry)).join(", ")}"
        </figcaption>
      </figure>
    }
  </div>
}
