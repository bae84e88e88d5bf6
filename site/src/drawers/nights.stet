// The nights that there are to choose from.
import ../address
import ../art/picture { Picture }
import ../evening { today }
import ../journal
import ../rules/dream { Dream }
import ../rules/fortnight { Chapter, chapters }
import ./own_worries { OwnWorries }

pub view Nights(on.leave: Text) {
  var date = today()

  <a
    class="night"
    href="?night={@date}"
    aria-current={if address.is_at("{@date}") { "page" }}
    on.click={on.leave("{@date}")}
  >
    <span class="mark"><Picture motif={:moon} width="22"/></span>
    <span><b>"Tonight's visitors"</b><small class="note">"A new line every day"</small></span>
  </a>
  <h3>"Or bring your own worries"</h3>
  <OwnWorries on.leave={on.leave(value)}/>
  <h3>"A fortnight of bad nights"</h3>
  <div class="fortnight">
    for chapter in chapters {
      <ChapterLink chapter={chapter} on.leave={on.leave(value)}/>
    }
  </div>
}

view ChapterLink(chapter: Chapter, on.leave: Text) {
  live best = journal.best_dream(chapter.night().worries)

  <a
    class="night"
    href="?night={chapter.number}"
    aria-current={if address.is_at("{chapter.number}") { "page" }}
    on.click={on.leave("{chapter.number}")}
  >
    <span class="mark" class.light={@best?.is_deep == false} class.deep={@best?.is_deep == true}>
      "{chapter.number}"
    </span>
    <span><b>{chapter.title}</b><small>{chapter.worries}</small></span>
    if @best is some(dream) { <Keepsakes dream={dream}/> }
  </a>
}

view Keepsakes(dream: Dream) {
  <span
    class="keepsakes"
    role="img"
    aria-label={if dream.is_deep { "Slept deeply" } else { "Slept lightly" }}
  >
    for place, figment in dream.figments key place { <Picture motif={figment.motif} width="22"/> }
  </span>
}
