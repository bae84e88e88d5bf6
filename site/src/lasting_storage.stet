// Asks the browser not to erase the page's records when it's short of room.

// The journal provides this. It's a port because a page test's browser has no such call.
pub port LastingStorage {
  ask() within forever
}

var has_asked = false

// The browser may put the question to the player, so nothing waits for its answer.
pub action ask_once_a_visit() {
  skip if running

  if @has_asked { return }
  @has_asked = true
  _ = await LastingStorage.ask()
}
