import ./words { spell_all }

fn allows(line: Str, goals: Str, left: Int) -> Bool {
  has_an_order(spell_all(line), spell_all(goals), left)
}

expect not allows("WORLD WORRY", "POOLS POPPY", 99)
expect allows("WORLD WORRY", "FIELD POPPY", 99)
expect not allows("LATE LATE", "LAKE CAKE", 99)
expect allows("LATE LATE", "LAKE LAKE", 1)

// Whichever leaves first, the other's F has gone with it, and has to move again.
expect allows("FEAR FLU", "DEER ELM", 4) and not allows("FEAR FLU", "DEER ELM", 3)

// One mutter from K does for both the T that became a K and the K that was there.
expect allows("LATE TASK", "LAKE EASE", 2) and not allows("LATE TASK", "LAKE EASE", 1)

// A word that has left costs nothing, and nor does one that has no goal yet.
expect allows("LAKE KASK DEBT", "LAKE EASE", 1)
