// Saves as the page's versions have written them, for tests to put in a browser. Nothing here comes
// from Entry or the journal, since those can change, and what players have saved can't.
import test_tabs { BrowserTab }

pub const diary_key = "worries-at-the-bedside.diary"
pub const record_key = "worries-at-the-bedside.wins/old"

// The mutters are pairs of letters, as in "BH DT". They're the night's solution too, unless that's
// given. An entry from before the second edition names none.
pub fn saved_entry(
  worries: Str,
  mutters: Str,
  solution: Str? = none,
  edition: Str? = none,
) -> Text {
  words = worries.words().list().map(word => saved_list(word.bytes.map(byte => "{byte}")))
  var fields: List<Text> = [
    `"worries":` + saved_list(words),
    `"solution":` + saved_mutters(solution else mutters),
    `"mutters":` + saved_mutters(mutters),
  ]

  if edition is some(name) { fields.push(`"edition":"` + name + `"`) }
  "\{{fields.join(",")}}"
}

expect saved_entry("TAX", "TB XY", solution: "XB", edition: "second")
  == `{"worries":[[84,65,88]],"solution":[{"from":88,"to":66}],"mutters":[{"from":84,"to":66},{"from":88,"to":89}],"edition":"second"}`

fn saved_mutters(pairs: Str) -> Text {
  saved_list(pairs.words().list().map(pair => "\{\"from\":{pair[0]},\"to\":{pair[1]}}"))
}

fn saved_list(items: [Text]) -> Text { "[{items.join(",")}]" }

pub fn saved_diary(entries: [Text]) -> Text { "\{\"entries\":{saved_list(entries)}}" }

pub fn saved_record(entry: Str, number: Int = 0) -> Text {
  "\{\"number\":{number},\"entry\":{entry}}"
}

pub fn store_diary(tab: BrowserTab, entries: [Text]) {
  tab.store(:local, diary_key, saved_diary(entries))
}

// The two places where a win may have been saved.
pub type Keeping = as_a_record | in_the_old_diary

pub fn Keeping.saved(self, entry: Text) -> Text {
  match self {
    :as_a_record => saved_record(entry)
    :in_the_old_diary => saved_diary([entry])
  }
}

pub fn Keeping.store(self, tab: BrowserTab, saved: [u8]) {
  match self {
    :as_a_record => tab.store_file(record_key, saved)
    :in_the_old_diary => tab.store(:local, diary_key, saved.utf8_lossy())
  }
}
