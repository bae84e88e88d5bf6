// One sentence on what has just happened, or on what to do next.
import locale
import ../play
import ../rules/line { after_all, leavers, waiting }
import ../rules/words { Word, show, show_letter }

pub live text = match play.hint {
  _ if play.ask_the_cat.running => "The cat is thinking…"
  some(:go_on(_)) => "The cat would try this. {forecast()}"
  some(:go_back(steps)) =>
    "The cat sees no way from here. Take back {steps.with_noun("mutter", "mutters")}."
  some(:no_way_to(pins)) => "The cat sees no way to {names(pins)} from here. Try another pin."
  none => situation()
}

fn situation() -> Text {
  match play.stage {
    :muttering => prompt()
    :cleared => "That took {play.game.mutters.size.with_noun("mutter", "mutters")}."
    :out_of_mutters =>
      "{names(waiting(play.game.line))} won't go. Take a mutter back, or start over."
  }
}

fn prompt() -> Text {
  match play.draft {
    :blank if play.game.mutters.is_empty() => "Pick a letter from one of the worries, or type it."
    :blank => last_mutter_result()
    :begun(from) => "And what should every {show_letter(from)} become?"
    :ready(_) => forecast()
  }
}

fn forecast() -> Text {
  going = leavers(play.game.line, play.preview)
  if going.is_empty() { "Nobody would leave yet." } else { "{names(going)} would wander off." }
}

fn last_mutter_result() -> Text {
  game = play.game
  earlier = after_all(game.night.worries, game.mutters[..game.mutters.size - 1])
  gone = leavers(earlier, game.line)
  still_here = "Still here: {names(waiting(game.line))}."
  if gone.is_empty() { still_here } else { "{names(gone)} wandered off. {still_here}" }
}

fn names(words: [Word]) -> Text { locale.list(words.map(word => show(word))) }
