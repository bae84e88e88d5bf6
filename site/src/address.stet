// Follows the page's address to a night, and hands that to play.stet.
import router
import widgets/toasts
import ./evening { Evening, today }
import ./journal
import ./play

// The night for an address that names none. It's chosen once a visit, so Back returns to it.
var opening: Evening? = none

live asked_for = router.query("night")

// Until a link has been checked, the game is neither shown nor played.
pub live is_checking_link = follow_the_address.running

task follow_the_address {
  run while not journal.is_loading
  restart on @asked_for

  if @asked_for == play.evening.name { return }
  play.ask_the_cat.stop()
  play.turn_to(await find_evening())
}

// The night is in hand before its address is, so that it isn't searched for twice.
pub fn go_to(next: Evening) {
  play.turn_to(next)
  router.push("?night={next.name}")
}

pub fn is_at(name: Str) -> Bool { name == play.evening.name and not @is_checking_link }

fn find_evening() -> Evening {
  if @asked_for is some(name) {
    linked = await Evening.named(name) catch _ {
      toasts.show("That link couldn't be checked, so here's another night. Reload to try again.")
      return opening_night()
    }

    if linked is some(found) { return found }
    toasts.show("That link doesn't lead to a night that can be cleared, so here's another.")
  }

  opening_night()
}

fn opening_night() -> Evening {
  chosen = @opening else next_due()
  @opening = chosen
  chosen
}

fn next_due() -> Evening {
  chapter = journal.first_sleepless() else return Evening.of_date(today())
  Evening.of_chapter(chapter)
}
