// The dreams that this browser remembers.
import browser
import json { Json }
import page
import storage
import widgets/toasts
import ./lasting_storage { LastingStorage }
import ./rules/diary { Diary, Entry }
import ./rules/dream { Dream }
import ./rules/fortnight { Chapter, chapters }
import ./rules/game { Game }
import ./rules/line { Line }

// `number` counts the wins before this one, and so keeps them in order whatever the clock says.
data Win { number: Int, entry: Entry }
Win is Json

// Each win has a record of its own, which is never changed, so no save can undo another.
live wins = storage.records<Win>("worries-at-the-bedside.wins")

// Earlier versions of the page kept the whole diary here. It's only read.
live old_diary = storage.slot("worries-at-the-bedside.diary", Diary {}, from_text: Diary.read)

// When those versions couldn't read that diary, they moved it here at their next save.
var has_diary_set_aside = Storage.get(:local, "worries-at-the-bedside.diary.unread") is not none

pub live is_loading = @wins.is_loading

live diary = @old_diary.value.including(entries_in_order())

pub live dreams = @diary.dreams()

// The reasons why some dreams may be missing, in the order that the player is told them.
pub table Gap | notice: Str {
  refused     | "This browser won't let the page read your dreams just now."
  damaged     | "Some of your saved dreams can't be read."
}

pub live gaps = Gap.all.filter(gap => has_gap(gap))

// Dreams that haven't been read may still be there, so it's not enough that none has been.
pub live is_surely_empty = @dreams.is_empty() and not @is_loading and @gaps.is_empty()

fn has_gap(gap: Gap) -> Bool {
  match gap {
    :refused => @wins.is_unavailable
    :damaged => not @wins.unreadable.is_empty()
      or @old_diary.is_unreadable
      or @has_diary_set_aside
      or @diary.has_damage()
  }
}

task tell_if_refused {
  await until not @is_loading
  if has_gap(:refused) { toasts.show(Gap.refused.notice) }
}

fn entries_in_order() -> List<Entry> {
  @wins.all.values().sorted_by(win => win.number).map(win => win.entry)
}

pub fn record(game: Game) {
  @wins.set(page.uuid(), Win { number: @wins.all.size, entry: Entry.of(game) })
  lasting_storage.ask_once_a_visit()
}

// This only asks, and stores nothing. But the compiler takes any call of the browser's storage for
// a write, and package.stet lets only the journal write records. So it's here, and not beside its
// port in lasting_storage.stet, which would need that right too.
pub data LastingStorageRequest {}

pub LastingStorageRequest is LastingStorage {
  // For the same reason, app.stet lets this off its check on text storage.
  fn ask(self) -> LastingStorage.ask {
    claim Storage.set never called
      and Storage.set_if_unchanged never called
      and Storage.set_file never called

    // Whatever the browser answers, or if it can't be asked, the page goes on the same.
    manager = navigator.storage catch _ { return :ok }
    _ = await manager.persist() catch _ { false }
    :ok
  }
}

// Any file may call these two, so they say that they can't write.
pub fn best_dream(worries: Line) -> Dream? uses nothing { Dream.best_of(@dreams, worries) }

pub fn first_sleepless() -> Chapter? uses nothing {
  chapters.first_where(chapter => best_dream(chapter.night().worries) is none)
}
