// The form for a night of one's own.
import router
import ../evening { Evening }

pub view OwnWorries(on.leave: Text) {
  var typed = ""
  var problem = ""

  fn invite() {
    evening = Evening.of_own_worries(@typed) catch refusal {
      @problem = refusal.message()
      return
    }

    router.push("?night={evening.name}")
    on.leave(evening.name)
  }

  <form on.submit={invite()}>
    <input
      aria-label="Your worries"
      placeholder="Up to four, such as: rent boss cough"
      autocomplete="off"
      value={edit @typed}
      on.input={@problem = ""}
    />
    <button class="glowing">"Let them in"</button>
    <p role="alert">{@problem}</p>
  </form>
}
