// The form for a night of one's own.
import ../address
import ../evening { Evening }
import ../rules/own { Refusal }
import ../thinking { NoWorker }

pub view OwnWorries(on.leave: Text) {
  var typed = ""
  var problem = ""
  var is_asking = false

  // Unlike an action, a task stops when the dialog closes.
  task invite {
    run while @is_asking

    evening = await Evening.of_own_worries(@typed) catch failure {
      @is_asking = false
      @problem = match failure {
        Refusal(refusal) => refusal.message()
        NoWorker(_) => "Those couldn't be checked. Check your connection, and try again."
      }

      return
    }

    address.go_to(evening)
    on.leave(evening.name)
  }

  <form on.submit={(@is_asking, @problem) = (true, "")}>
    <input
      aria-label="Your worries"
      placeholder="Up to four, such as: rent boss cough"
      autocomplete="off"
      value={edit @typed}
      on.input={(@is_asking, @problem) = (false, "")}
    />
    <button class="glowing">"Let them in"</button>
    <p role="alert" class.thinking={invite.running}>
      if invite.running { "Thinking about those…" } else { "{@problem}" }
    </p>
  </form>
}
