# Worries at the Bedside

A bedtime word puzzle. BILLS, DEBT and a DRIP are waiting at the foot of the bed. Mutter "every B
becomes an H", and BILLS wanders off as HILLS, but DEBT is now DEHT. Empty the room before your
mutters run out, and you get a dream made of whatever the worries became.

Pick or type two letters, look at the preview, and press Mutter or Enter. Each worry's bubble shows
the gentle words that it's nearest to. Taking a mutter back is free, and so is asking the cat.

There are fourteen hand-picked nights, a new one for each date, and any that you make from your own
worries. Each has a link to share. A night allows one mutter more than it needs, and leaving that
one unsaid earns a deep sleep. Dreams are kept in your browser, but a reload restarts a night. The
plain address opens at the first night that you haven't cleared, or at tonight's after all fourteen.

    stet run --watch     # serves the page, and needs Node 22.15 or later
    stet test            # runs the tests, some of them in Chromium
    stet test --scripts  # also drives the built site in Chromium, with the scripts in test/
    stet prove           # proves the claims
    stet release         # writes the site to site/dist

The page is HTML and SVG, written in Stet. Stet's pages are experimental, and this one has only
been tried in Chromium.

## The gentle list

There are 301 gentle words, and they're the same on every night. The list has had two editions. The
second added QUILT, BEDS, DREAM, POEMS, BEACH, RIVER and TOAST, and took none away.

- **A saved dream keeps to the edition that it was earned under.** One in which GUILT went by way of
  QUILT to a quill is still of a quill, and still deep. One whose worry was TOAST still shows, though
  TOAST is no longer let in, by the form or by a link.
- **Dates are dealt with the latest edition,** so the second gave 17 of those in 2027 another night.
  The hand-picked nights kept their worries and their pars.

## Pins

A pin lets you try a plan before you mutter. Press a worry's bubble, and then a word in its list.
The bubble then shows that word and the swaps that it still needs, as in "TREE D→T I→E P→E". A worry
has one pin at most: another word replaces it, and pressing the pinned word unpins it. Pins are free,
and forbid no mutter. They outlast Take back and Start over, and go with a change of night, a reload
or "Dream it differently". Choosing the same night again keeps them.

- **A pin is broken** while its worry has left as another word, or has matching letters that the pin
  would part. It's then crossed out, and counts for nothing. Taking back can mend it. While its worry
  has a list, the pin is at the top of that, to be unpinned.
- **Shared swaps come first.** A swap is new unless another worry's pin still needs it. Bubbles and
  lists begin with the words that need the fewest new swaps. They follow the preview, and so does
  crossing out.
- **The quilt counts** the fewest further mutters that turn every pinned worry into its pin, whatever
  happens to the others, or says that too few are left. It follows the mutters said, and not the
  preview.
- **The cat** offers the first mutter of a shortest way that empties the room and ends on every pin.
  If there's none, but the room can still be emptied, it names the pins from the left, as far as the
  first that leaves no way. If the room can't be emptied at all, it says to go back.

## Thinking

The cat, the count of the pins, the form and a link to one's own worries all search until they know.
An easy question is answered at once. Any other goes to a worker, and the page says that it's
thinking: the cat in the narration, the count with "Counting…", the form under its field, and a link
in an empty room. Most questions take under a second. These are the slowest that were found, among
some 1,800 lines and 40,000 sets of pins, as timed in Chromium on a desktop:

| Question | The slowest found | Seconds |
|-|-|-|
| A line of real words | STALE ALERT LIARS MOLD | 8 |
| A line of nonsense | UTEIN NWUI IWENU TSEWI | 4 |
| Pins that clash | POPPY and POOLS for WORRY and WORLD | 0.1 |
| Pins on a hand-picked night | The cat, with PIES and CLAM for PING and LOCK on night 13 | 0.7 |
| The cat, with pins on one's own night | COCOA, SWANS and STAR for the first and last two of ALARM ALERT STEAL ACHE | 12 |
| The count, on one's own night | TALES for both LIARS and ALTER, on LIARS ALERT DATES ALTER | 56 |

Pins clash if, in every order of leaving, one joins letters that a later one needs apart. **Nothing
limits a search's time,** so a question that wasn't tried may take minutes. Its memory is limited:
with the count, the cat and the form all kept searching for five minutes, the tab stayed under 600 MB.

Keys and buttons answer meanwhile, and asking again changes nothing. A question that's dropped
stops, and its answer never shows.

| Question | What drops it |
|-|-|
| The cat's | Choosing or erasing a letter, muttering, taking back, starting over, pinning or unpinning, or going to another night |
| The count's | Any change to the pins that count, or to the mutters said |
| The form's | Editing the field, or closing its dialog |
| A link's | Going to another night |

If the worker's script can't be fetched, as when the device is offline, the page says that it
couldn't check, and not that there's no way. A date's night is dealt without a worker, which can
hold the page up for most of a second.

## Saved dreams

- **If the browser won't open its records,** a toast says so once, as the page opens, and so does the
  top of Dreams. The game can still be played, and a win that can't be saved warns. The notice stays
  until the page has read them, which it tries again on a reload, or when another tab saves a win.
- **If something saved is damaged,** the top of Dreams says so, with no toast. That's a save or an old
  diary that can't be read, or an entry that doesn't replay as a win. It includes a damaged diary that
  the first version set aside. The other dreams show as usual, and what's damaged is left as it is.
- **"No dreams yet."** shows only once the records have been read, and with neither notice.
- **The page asks for lasting storage** at the first win of each visit, and at no other time. It says
  nothing of the answer. **A browser that refuses may still erase dreams** when it's short of room.

## Small screens

On a phone that's less than 800 pixels high, the titles and monsters shrink, and a bubble shows three
words. On its side, a phone has the quilt beside the room. Every hand-picked night fits 360×640 and
844×390 without scrolling.

## What must always hold

- **When the page says that there's no way, there is none.**
- **An answer never shows for a game or a line other than the one that it was asked about.**
- **What the page says of the pins is true now:** the count is the fewest, and when it says that
  there's no way, there is none.
- **Once the cat offers a mutter, following it empties the room and ends on every pin that wasn't
  broken.**
- **Pins never change what a mutter does, or the dream that it earns.**
- **A dream, once earned, must never change or vanish, in this version or any later one.** Nothing
  that the player does loses or changes one, except to make it deep. A dream is saved as its mutters
  and replayed when it's read, so an edition of the gentle list never changes once it's out.
- **Dreams never hides that something saved couldn't be read.**
- **Each date keeps its night.** The dealer passes over a deal that takes too much effort, so it
  doesn't try the orders of leaving, which make the other searches quicker.
- **A worry leaves exactly when it spells a gentle word,** old or new.
- **Every night can be cleared, and allows one mutter more than it needs.**

## The rules, and what's proved

These are proved of the code in site/src/rules, for every input. What the page shows of them is only
tested. The proofs say that a search's answer is right, and **not that it comes**: one may take minutes.

- **A mutter changes every matching letter in every waiting word at once,** and no other letter.
- **A worry leaves exactly when it spells a gentle word,** and no later mutter changes it. The rest
  wait in their order, and nobody joins them. Building the gentle list from its table is only tested.
- **The night is won exactly when every word is gentle,** and lost exactly when the mutters are all
  spent and one isn't.
- **Every night can be cleared, and allows one mutter more than its par,** which is the number that
  its solution takes. The solution is checked each time a night is made, by playing it through. It's
  proved that no night skips that check, and that a solution that works passes it.
- **"It can't be done in fewer."** A date's night, or one of your own, can't be cleared in fewer
  mutters than its par. For a hand-picked night that's only tested, and so it is for a date on which
  no puzzle can be dealt, since a hand-picked night stands in.
- **Your own worries are let in exactly when nine mutters or fewer can clear them.** The checks that
  come first, on their number and spelling, are only tested.
- **A game never takes more mutters than are allowed,** and its line is always what those mutters
  made of the worries. A mutter is refused, at no cost, exactly when none are left or it would
  change nothing. Taking one back removes just the last.
- **There's a dream exactly when the room is empty.** It pairs each worry with the word that it
  became, and that word's noun and picture. It's deep exactly when it took no more than the par.
- **Dreams are kept.** What's written down for a win gives back the dream that was earned. Gathering
  the wins into the gallery loses no dream, makes none up, and never makes a deep one light. A night's
  best dream is deep if any of them is. Saving and loading the wins is only tested, and so is that a
  dream that's earned twice shows once.
- **A saved dream is replayed with its own edition of the list.** It shows exactly when it's a win by
  that edition, with the worries, the words and the depth that it had then. Each edition's words, nouns
  and pictures are only tested, and so is that a dream from before there were editions has the first.
- **Damage is found.** The gathered diary is called damaged exactly when one of its entries, or of the
  wins, doesn't replay as a win. Noticing a save that can't be read at all is only tested.
- **A search holds at most 75,000 dead ends.** That nothing else in it grows, and how much memory those
  take, was only measured by hand.
- **The plan behind a hint clears the room with the mutters that are left.** This is checked on
  every call, by playing it through.
- **If the cat says to go back, the room can be emptied from there,** and not from here, or from any
  point in between. That way may not end on your pins.
- **A worry's list has every gentle word that it could become.** It has just those of its length that
  keep its matching letters matching. So a worry with none really is too tangled.
- **A pin that's called broken can't be reached,** by any mutters. The pins that count are just those
  of waiting worries that aren't broken, and pressing a word changes no other worry's pin.
- **A pin's swaps are just those that it needs, each once.** Their order is only tested.
- **The count is the fewest.** No mutters at all reach the pins sooner, and if it says that they
  can't be reached with those that are left, they can't. That they can be reached in that many is
  checked on every call, by playing it through.
- **While a pin counts, the cat offers a shortest way,** and never says that there's none when there
  is. That the way empties the room and ends on every pin that isn't broken is checked on every call.
- **If the cat sees no way to some pins, the room can't be emptied with all of them,** but it can
  without the last that it names. It names them from the left.

## What's only tested

- That the search comes to an end, and doesn't fail its own check. It's compared with a plain search
  that shares only the gentle list, on 100 lines of up to four worries and six mutters. So is the
  cat, after each first mutter of night 1, and after up to five random blunders on each hand-picked
  night. So are the count and the cat with pins, on the hand-picked nights.
- How long a search takes. Pins that clash, and drawn lines of words that share their letters, have to
  be answered within a set effort. A script times six such questions in the built page.
- That the page passes on what the search said, says when it's thinking, and never shows the answer
  to a question that was dropped. Three things were only tried by hand, in Chromium: that the page
  stays responsive, that dropped work stops, and what it says when it can't start a worker.
- That the hand-picked nights pass their check, and that both searches agree with their pars.
- That following the cat, one hint after another, gets you to sleep and ends on your pins.
- That pins change no mutter and no dream, and when they go. A game doesn't hold them.
- That a date's link gives everyone the same night. Each night of 2027 is pinned, with a few far
  dates, and three links are opened in several time zones and languages.
- Both notices in Dreams, with each byte of a save damaged in five ways, and with a browser that
  refuses its records in four. When lasting storage is asked for, and that no answer changes a win.
- That a worry's list has the nearest words first, and which of their swaps are new.
- All that the page shows and does: the preview, the counts, the keys, the links, the dream's
  picture and verse, saving and loading dreams, and the fit on a phone.

Each win is saved as a record of its own, so it outlasts a killed browser or a save in another tab,
and a damaged one hides no other. The compiler checks that no dream goes in the browser's text
storage, which can lose a save. A diary that an earlier version left there is still read, and never
changed. If it can't be read, none of its dreams show.

The compiler also checks, by the limits in package.stet, that only journal.stet writes records, and
that other code can only read the journal, record a win in it or ask for lasting storage. That
journal.stet itself removes and changes none is only tested, by doing all that a player can with
three dreams saved.

The compiler can't tell asking for lasting storage from a write, so the method that asks is let off
the check on text storage. It's proved to call none of Stet's writes. That it stores no text by the
browser's own API is only tested.

The tests run the sound's code, but nobody has listened to it.

## The code

| In site/src | |
|-|-|
| rules/ | The rules, the search and the word lists, with no vars or views |
| rules/plans, chains, tidy, solver_proofs, orders_proofs | The proof that the search misses nothing. None of it runs |
| play.stet, journal.stet, evening.stet | The game in hand and its pins, the saved dreams, and the night at each address |
| thinking.stet | Hands a hard search to a worker |
| lasting_storage.stet | Asks for lasting storage. A page test that wins provides its fake, or has to run in Chromium |
| room/, quilt/ | The worries, and the controls |
| dreams/, art/ | The dream, and the pictures that it's made of |
| drawers/ | The dialogs: nights, dreams, gentle words and help |

To add gentle words, put them in rules/motifs.stet, name them in a new row of rules/editions.stet,
and run `stet accept`. Without that row, adding DENT would turn some saved tents into dents, so a test
holds each edition to its words, nouns and pictures. Editions can't yet take a word away. New words
can also shorten a hand-picked night, and change where a date's link leads. Tests report both.

A page from before the second edition, such as a tab that was left open, replays every dream with the
first. It may miss or misread a newer dream until it's reloaded, but it changes nothing that's saved.

The page uses Stet's look, icons, dialog, toasts and shortcuts. It leaves out extra/undo, since a
game is already its list of mutters; tabs, since each dialog has one subject; and tooltips, since
the buttons are labeled in words, apart from the sound's switch and the top row on a narrow screen.
The gallery has pages in place of a loop's `row_height`, which would send each test that opens it to
Chromium. There, one test's saved dreams can turn up in the next.
