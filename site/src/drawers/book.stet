// The whole list of gentle words.
import ../art/picture { Picture }
import ../journal
import ../rules/gentle
import ../rules/motifs { Motif }
import ../rules/words { show }

pub view Book() {
  var search = ""
  live found = gentle.all.filter(entry => show(entry.word).contains(@search.trim().upper_ascii()))
  live dreamed =
    Set.of(journal.dreams.flat_map(dream => dream.figments.map(figment => figment.word)))

  <p>"Only these words wander off. You've dreamed of {@dreamed.size} of the {gentle.all.size}."</p>
  <input type="search" aria-label="Find a word" placeholder="Find a word" value={edit @search}/>
  if @found.is_empty() { <p>"No gentle word has “{@search.trim()}” in it."</p> }
  <ul class="book">
    for motif in Motif.all {
      entries = @found.filter(entry => entry.motif == motif)
      if entries.is_empty() { continue }
      <li>
        <Picture motif={motif} width="52"/>
        <div>
          for entry in entries key entry.word {
            if @dreamed.has(entry.word) {
              <mark>{show(entry.word)}</mark>
            } else {
              <span>{show(entry.word)}</span>
            }
          }
        </div>
      </li>
    }
  </ul>
}
