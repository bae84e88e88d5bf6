// The buttons along the top, and the drawer that each one opens.
import icons { Icon }
import ../music_box { SoundSwitch }
import ../play
import ./book { Book }
import ./drawer { Drawer }
import ./gallery { Gallery }
import ./help { Help }
import ./nights { Nights }

pub table Topic | title: Str {
  nights        | "Nights"
  dreams        | "Dreams"
  book          | "Gentle words"
  help          | "How to play"
}

table icon_of(topic: Topic) -> icons.Drawing {
  :nights => icons.moon_star
  :dreams => icons.cloud
  :book   => icons.book_open
  :help   => icons.circle_question_mark
}

var opened: Topic? = none

pub fn open(topic: Topic) { @opened = topic }

fn close() { @opened = none }

fn leave_for(name: Str) {
  close()

  // The night that has just ended begins again if it's chosen.
  if name == play.evening.name and play.stage != :muttering { play.start_over_keeping_pins() }
}

pub view Menu() {
  <nav>
    for topic in Topic.all {
      <button class="quiet" aria-label={topic.title} on.click={open(topic)}>
        <Icon name={icon_of(topic)}/><span>{topic.title}</span>
      </button>
    }
    <SoundSwitch/>
  </nav>
  if @opened is some(topic) {
    <Drawer title={topic.title} on.close={close()}>
      match topic {
        :nights => <Nights on.leave={leave_for(value)}/>
        :dreams => <Gallery/>
        :book => <Book/>
        :help => <Help/>
      }
    </Drawer>
  }
}
