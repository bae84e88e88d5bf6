stet 56 sha384:658c0ceddce032c2ec93ad0d6c2df790ca35b82e3f3ce2910de0543e517042ed50e513aa28f6096ac7d51be6bb79e9c1

// The sites that the page may load from or send to. It checks each address against this as it runs (stet doc NEEDS, Pages).
limits site
  may connect to self

  // Dreams must never be lost. They're files, which only the journal writes, and other code can only
  // read the journal, record a win in it or ask for lasting storage. Add nothing to the last line
  // that removes or changes one.
  only site/src/journal, site/src/music_box may use Storage
  only site/src/journal may use Storage.set_file
  only site/src/journal may use site/src/journal.stet except site/src/journal.record, site/src/journal.is_loading, site/src/journal.gaps, site/src/journal.dreams, site/src/journal.is_surely_empty, site/src/journal.best_dream, site/src/journal.first_sleepless, site/src/journal.LastingStorageRequest

ui site/
