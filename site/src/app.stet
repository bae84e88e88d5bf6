import site
import widgets/toasts
import ./address
import ./drawers/menu { Menu }
import ./dreams/asleep { Asleep }
import ./journal { LastingStorageRequest }
import ./keys
import ./lasting_storage { LastingStorage }
import ./music_box
import ./play
import ./quilt/quilt { Controls }
import ./room/bed { Bed }
import ./room/room { EmptyRoom, Room }

// The page works from any folder of any host.
const config = site.Config { base: "./" }

// A browser can lose a text that it has just stored, so dreams only ever go in its files.
claim never uses Storage.set except [
  Storage.set_file,
  music_box.SoundSwitch,
  journal.LastingStorageRequest.ask,
]

with LastingStorage = LastingStorageRequest {}

view Page() {
  <div class="page dark" on.keydown={keys.press(event)}>
    <header>
      <h1>"Worries " <em>"at the"</em> " Bedside"</h1>
      <Menu/>
    </header>
    <main>
      if address.is_checking_link {
        <EmptyRoom/>
        <Bed></Bed>
      } else if play.dream is some(dream) {
        <Asleep dream={dream}/>
      } else if not journal.is_loading {
        <Room/>
        <Bed><Controls/></Bed>
      }
    </main>
    <toasts.ToastList/>
  </div>
}
