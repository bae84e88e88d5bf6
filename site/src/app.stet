import site
import ./room/bed { Bed }
import ./room/room { Room }

// The page works from any folder of any host.
const config = site.Config { base: "./" }

view Page() {
  <div class="page dark">
    <header>
      <h1>"Worries " <em>"at the"</em> " Bedside"</h1>
    </header>
    <main>
      <Room/>
      <Bed></Bed>
    </main>
  </div>
}
