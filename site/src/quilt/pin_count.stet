// How many more mutters the pins take.
import ../play
import ../rules/pins { Aim }
import ../thinking { think }

data Question { aims: List<Aim>, left: Int }

pub view PinCount() {
  live question = Question { aims: play.pins.aims(play.game.line), left: play.game.mutters_left() }

  // An answer is kept with its question, so that it can't show for another.
  var answered: (Question, Text)? = none

  task count {
    run while not @question.aims.is_empty()
    restart on @question

    asked = @question
    answer = await answer_to(asked)
    @answered = (asked, answer)
  }

  <p class="pin-count" aria-live="polite">
    if @answered is some((asked, answer)) and asked == @question {
      {answer}
    } else if not @question.aims.is_empty() {
      "Counting…"
    }
  </p>
}

fn answer_to(question: Question) -> Text {
  fewest = await think(effort => pins.count(question.aims, question.left, effort: effort)) catch _ {
    return "Your pins couldn't be counted. Are you offline?"
  }

  match fewest {
    some(mutters) => "Your pins take {mutters.with_noun("mutter", "mutters")}."
    none => "Your pins can't be reached with the mutters left."
  }
}
