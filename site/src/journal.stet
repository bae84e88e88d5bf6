// The dreams that this browser remembers.
import storage
import ./rules/diary { Diary, Entry }
import ./rules/dream { Dream }
import ./rules/fortnight { Chapter, chapters }
import ./rules/game { Game }
import ./rules/line { Line }

live diary = storage.slot("worries-at-the-bedside.diary", Diary {})

pub live dreams = @diary.value.dreams()

pub fn record(game: Game) {
  entry = Entry.of(game)
  @diary.change(it => it.record(entry))
}

pub fn best_dream(worries: Line) -> Dream? { Dream.best_of(@dreams, worries) }

pub fn first_sleepless() -> Chapter? {
  chapters.first_where(chapter => best_dream(chapter.night().worries) is none)
}
