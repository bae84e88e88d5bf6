// The nights that there are to choose from.
import ../play
import ../rules/fortnight { Chapter, chapters }

pub view Nights(on.leave) {
  <h3>"A fortnight of bad nights"</h3>
  <div class="fortnight">
    for chapter in chapters { <ChapterLink chapter={chapter} on.leave={on.leave()}/> }
  </div>
}

view ChapterLink(chapter: Chapter, on.leave) {
  <a
    class="night"
    href="?night={chapter.number}"
    aria-current={if play.evening.name == "{chapter.number}" { "page" }}
    on.click={on.leave()}
  >
    <span class="mark">"{chapter.number}"</span>
    <span><b>{chapter.title}</b><small>{chapter.worries}</small></span>
  </a>
}
