# Worries at the Bedside

A bedtime word puzzle. BILLS, DEBT and a DRIP are waiting at the foot of the bed. Mutter "every B
becomes an H", and BILLS wanders off as HILLS, but DEBT is now DEHT. Empty the room before your
mutters run out, and you get a dream made of whatever the worries became.

Pick or type two letters, look at the preview, and press Mutter or Enter. Each worry's bubble shows
the gentle words that it's nearest to. Taking a mutter back is free, and so is asking the cat.

There are fourteen hand-picked nights, a new one for each date, and any that you make from your own
worries. Each has a link to share. A night allows one mutter more than it needs, and leaving that
one unsaid earns a deep sleep. Dreams are kept in your browser, but a reload restarts a night.

    stet run --watch    # serves the page, and needs Node 22.15 or later
    stet test           # runs the tests, some of them in Chromium
    stet prove          # proves the claims
    stet release        # writes the site to site/dist

The page is HTML and SVG, written in Stet. Stet's pages are experimental, and this one has only
been tried in Chromium.

## The rules, and what's proved

These are proved of the code in site/src/rules, for every input.

- **A mutter changes every matching letter in every waiting word at once,** and no other letter.
- **A worry leaves exactly when it spells a gentle word,** and no later mutter changes it. The night
  is won exactly when every word is gentle. Building the gentle list from its table is only tested.
- **Every night can be cleared within the mutters allowed.** This is checked each time a night is
  made, by playing a solution through. What's proved is that no night can exist without passing
  that check, and that the check accepts any line of worries with a solution that works.
- **A game never takes more mutters than are allowed,** and its line is always what those mutters
  made of the worries. A mutter is refused, at no cost, exactly when none are left or it would
  change nothing. Taking one back removes just the last.
- **There's a dream exactly when the room is empty,** and its words are those that the worries became.
- **The plan behind a hint clears the room with the mutters that are left.** The search isn't
  trusted, so this too is checked on every call.
- **No mutter can part two matching letters of a word,** so a goal that's ruled out stays ruled out.
  Listing the goals that remain, and saying "too tangled" when there are none, are only tested.

## What's only tested

- That the search finds the shortest solution, which is what "It can't be done in fewer" rests on.
  It's compared with trying every mutter, on lines of two words and up to two mutters, and with a
  few longer cases. It gives up after a fixed amount of work, so a hard line of your own may be
  refused though it has a solution, and the cat may send you further back than you need to go.
- That the hand-picked and daily nights pass their check, and that following the cat gets you to sleep.
- All that the page shows and does: the preview, the counts, the keys, the links, the dream's
  picture and verse, the saved dreams, and the fit on a phone.

The tests run the sound's code, but nobody has listened to it.

## The code

| In site/src | |
|-|-|
| rules/ | The rules, the search and the word lists, with no vars or views |
| play.stet, journal.stet, evening.stet | The game in hand, the saved dreams, and the night at each address |
| room/, quilt/ | The worries, and the controls |
| dreams/, art/ | The dream, and the pictures that it's made of |
| drawers/ | The dialogs: nights, dreams, gentle words and help |

Changing the gentle list can shorten a hand-picked night, which a test reports. It also changes the
daily nights, and hides any saved dream whose mutters no longer play out.

The page uses Stet's look, icons, dialog, toasts and shortcuts. It leaves out extra/undo, since a
game is already its list of mutters; tabs, since each dialog has one subject; and tooltips, since
the buttons are labeled in words, apart from the sound's switch and the top row on a narrow screen.
