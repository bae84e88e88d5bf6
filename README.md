# Worries at the Bedside

A bedtime word puzzle. BILLS, DEBT and a DRIP are waiting at the foot of the bed. Mutter "every B
becomes an H", and BILLS wanders off as HILLS, but DEBT is now DEHT. Empty the room before your
mutters run out, and you get a dream made of whatever the worries became.

Pick or type two letters, look at the preview, and press Mutter or Enter. Each worry's bubble shows
the gentle words that it's nearest to. Taking a mutter back is free, and so is asking the cat.

There are fourteen hand-picked nights, a new one for each date, and any that you make from your own
worries. Each has a link to share. A night allows one mutter more than it needs, and leaving that
one unsaid earns a deep sleep. Dreams are kept in your browser, but a reload restarts a night. The
plain address opens at the first night that you haven't cleared, or at tonight's after all fourteen.

    stet run --watch    # serves the page, and needs Node 22.15 or later
    stet test           # runs the tests, some of them in Chromium
    stet prove          # proves the claims
    stet release        # writes the site to site/dist

The page is HTML and SVG, written in Stet. Stet's pages are experimental, and this one has only
been tried in Chromium.

## Questions for the owner

- **Should the search try harder?** It gives up after about a third of a second on a desktop. Of 150
  lines of four everyday worries, it refused 22 that can be cleared. On such nights the cat also
  missed a way on after 13 of 1,020 random openings, and said to go back. With about three times
  the work, only 3 of those lines would be refused, but the page would freeze that much longer. On
  hand-picked and daily nights, giving up never sent the player back in 2,880 openings.
- **Should a reload keep a night's mutters?** Now it loses them, though there are ten at most.
- **Should a saved dream outlast a change to the gentle list?** Now it's replayed under the new list,
  which can change it or hide it. Adding DENT would turn some saved tents into dents. To prevent
  that, its words would have to be saved too, before the list is first changed.

## The rules, and what's proved

These are proved of the code in site/src/rules, for every input.

- **A mutter changes every matching letter in every waiting word at once,** and no other letter.
- **A worry leaves exactly when it spells a gentle word,** and no later mutter changes it. The rest
  wait in their order, and nobody joins them. Building the gentle list from its table is only tested.
- **The night is won exactly when every word is gentle,** and lost exactly when the mutters are all
  spent and one isn't.
- **Every night can be cleared, and allows one mutter more than its solution takes.** The solution
  is checked each time a night is made, by playing it through. What's proved is that no night can
  exist without passing that check, and that it accepts any line of worries with one that works.
- **"It can't be done in fewer."** If the search finds a plan, no mutters at all could clear the line
  sooner, and if it says that there's none within its limit, there isn't. So the par of a daily night,
  or of your own, is the fewest possible. A hand-picked night's par is only tested, and one of those
  would stand in for a date on which the dealer found no puzzle.
- **A game never takes more mutters than are allowed,** and its line is always what those mutters
  made of the worries. A mutter is refused, at no cost, exactly when none are left or it would
  change nothing. Taking one back removes just the last.
- **There's a dream exactly when the room is empty.** It pairs each worry with the word that it
  became, and that word's noun and picture. It's deep exactly when it took no more than the par.
- **Dreams are kept.** Recording one loses no other, never makes a deep one light, and makes nothing
  up. It adds an entry just if the dream is new, and an entry gives back the dream that was
  earned. The best dream of a night is deep if any is. Saving and loading them is only tested.
- **The plan behind a hint clears the room with the mutters that are left.** This is checked on
  every call, by playing it through.
- **If the cat says to go back, there's a way on from there,** and there's none from here, or
  from any point in between.
- **A word's wishes are just the gentle words of its size that don't part its matching letters.** No
  mutters can turn it into any other gentle word, so one with no wishes really is too tangled.

## What's only tested

- That the search answers, and doesn't give up or fail its own check. It stops after a fixed amount
  of work, so a hard line of your own may be refused though it has a solution.
  It's compared with a plain search that shares only the
  gentle list, on 100 lines of up to four worries and six mutters. So is the cat, after each first
  mutter of night 1, and after up to five random blunders on each hand-picked night.
- That the hand-picked nights pass their check, and that both searches agree with their pars.
- That following the cat gets you to sleep, and which worries of your own are let in.
- That a date's link gives everyone the same night. Each night of 2027 is pinned, with a few far
  dates, and two links are opened in several time zones and languages.
- That wishes come nearest first.
- All that the page shows and does: the preview, the counts, the keys, the links, the dream's
  picture and verse, saving and loading dreams, and the fit on a phone.

Each win is saved as a record of its own, so it outlasts a killed browser or a save in another tab,
and a damaged one hides no other. The compiler checks that no dream goes in the browser's text
storage, which can lose a save. A diary that an earlier version left there is still read, and never
changed. If it's damaged, none of its dreams show.

The tests run the sound's code, but nobody has listened to it.

## The code

| In site/src | |
|-|-|
| rules/ | The rules, the search and the word lists, with no vars or views |
| rules/plans, chains, tidy, solver_proofs | The proof that the search misses nothing. None of it runs |
| play.stet, journal.stet, evening.stet | The game in hand, the saved dreams, and the night at each address |
| room/, quilt/ | The worries, and the controls |
| dreams/, art/ | The dream, and the pictures that it's made of |
| drawers/ | The dialogs: nights, dreams, gentle words and help |

Changing the gentle list can shorten a hand-picked night, and change where a date's link leads.
Tests report both. It can also change or hide a saved dream, which no test reports.

The page uses Stet's look, icons, dialog, toasts and shortcuts. It leaves out extra/undo, since a
game is already its list of mutters; tabs, since each dialog has one subject; and tooltips, since
the buttons are labeled in words, apart from the sound's switch and the top row on a narrow screen.
The gallery has pages in place of a loop's `row_height`, which would send each test that opens it to
Chromium. There, one test's saved dreams can turn up in the next.
