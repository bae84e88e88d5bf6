# Worries at the Bedside

This is a word puzzle for bedtime. Worries wait at the foot of your bed, and you send them away by
muttering letter swaps that change all of them at once. If you empty the room before your mutters run
out, you get a dream made of whatever they became.

## How to run it

The page is HTML and SVG, written in Stet. It has no server.

    stet run --watch     # serves the page, and needs Node 22.15 or later
    stet test            # runs the tests, some of them in Chromium
    stet test --scripts  # also drives the built site in Chromium, with the scripts in test/
    stet prove           # proves the claims
    stet release         # writes the site to site/dist

## How to play

Pick or type two letters, look at the preview, and press Mutter or Enter. A worry wanders off once
it spells a *gentle* word, while nonsense stays and can be changed again.

On night 1, BILLS, DEBT and DRIP are waiting, and you have five mutters.

1. Type D, T and Enter. Every D becomes a T, which leaves BILLS, TEBT and TRIP.
2. Type I, E and Enter. BELLS wanders off, which leaves TEBT and TREP.
3. Type B, N and Enter. TENT wanders off. BELLS has already gone, so it keeps its B.
4. Type P, E and Enter. TREE wanders off, and the room is empty.

Press "Fall asleep". You had a mutter to spare, so it's a deep sleep, with a dream of bells, a tent
and a tree.

If you're stuck, each worry's bubble shows the gentle words that it's nearest to. Press the bubble
for its whole list, and press a word there to *pin* it as your aim. You can also take a mutter back,
or ask the cat for a hint. All of these are free.

## The rules

The sentences marked **Always** must hold in every version of the page.

### Mutters

1. A mutter changes every matching letter in every waiting worry at once, and no other letter.
2. **Always: a worry leaves exactly when it spells a gentle word.** No later mutter changes it. The
   others wait in their order, and nobody joins them.
3. A mutter is refused, at no cost, exactly when none are left or it would change nothing. Taking
   one back removes just the last, and the line is always what the mutters said have made of it.
4. The night is won exactly when every word is gentle. It's lost exactly when the mutters are spent
   and a worry still waits.
5. There are 301 gentle words, and they're the same on every night.
6. A worry's list has just the gentle words of its length that keep its matching letters matching.
   A worry that has none is too tangled to turn gentle.

### Nights

7. There are fourteen hand-picked nights, one for each date, and any that you make from your own
   worries. Each has a link to share, and a reload restarts it. The plain address opens the first
   hand-picked night that you haven't cleared, or tonight's after all fourteen.
8. **Always: every night can be cleared, and allows one mutter more than it needs.** The number that
   it needs is its *par*.
9. **Always: each date keeps its night,** and it's the same for everyone. It's dealt from the latest
   gentle list.
10. You may bring up to four worries of three to five letters, by the form or by a link. None may be
    gentle already, or too tangled. The form gives the first such problem from the left.
11. Worries that pass those checks are let in exactly when nine mutters or fewer can clear them.

### Pins

12. A worry has one pin at most. Another word replaces it, pressing the pinned word unpins it, and
    neither changes another worry's pin.
13. Pins outlast Take back, Start over and choosing the same night again. They go with a change of
    night, a reload or "Dream it differently".
14. **Always: pins never change what a mutter does, or the dream that it earns.** They forbid none.
15. A pinned bubble shows its word and the swaps that it still needs, each once, as in
    "TREE D→T I→E P→E".
16. A pin is *broken* while its worry has left as another word, or has matching letters that the pin
    would part. It's then crossed out and counts for nothing, until taking back mends it. While its
    worry has a list, the pin is at the top of that, to be unpinned.
17. Bubbles and lists begin with the words that need the fewest new swaps. A swap is new unless
    another worry's pin still needs it. This order follows the preview, and so does crossing out.
18. The quilt counts the further mutters that turn every pinned worry into its pin, whatever happens
    to the others, or says that too few are left. It follows the mutters said, and not the preview.
    **Always: what the page says of the pins is true now, and the count is the fewest.**

### The cat

19. The cat offers the first mutter of a way to empty the room, which is a shortest way while any pin
    counts. **Always: following it empties the room, and ends on every pin that wasn't broken.**
20. If the room can be emptied, but not on your pins, the cat names them from the left, as far as the
    first that leaves no way.
21. If the room can't be emptied at all, the cat says the fewest mutters to take back so that it can.
    That way may not end on your pins.

### Thinking

22. The cat, the count, the form and a link to your own worries all search until they know.
    **Always: when the page says that there's no way, there is none.**
23. An easy question is answered at once, and any other goes to a worker. The cat then says that it's
    thinking in the narration, the count with "Counting…", the form under its field, and a link in an
    empty room. Keys and buttons still answer, and asking again changes nothing.
24. If the worker's script can't be fetched, as when you're offline, the page says that it couldn't
    check.
25. **Always: an answer never shows for a game or a line other than the one that it was asked about.**
    A question is dropped, and its search stops, in these cases:
    - The cat's is dropped when you choose or erase a letter, mutter, take back, start over, pin,
      unpin or go to another night.
    - The count's is dropped by any change to the pins that count, or to the mutters said.
    - The form's is dropped when you edit its field or close its dialog.
    - A link's is dropped when you go to another night.

### Dreams

26. There's a dream exactly when the room is empty. It pairs each worry with the word that it became,
    and that word's noun and picture. It's deep exactly when it took no more than the par.
27. **Always: a dream, once earned, never changes or vanishes,** except that earning it again can make
    it deep. It shows once, however often it's earned. A night's best dream is deep if any is.
28. Each win is saved in your browser as a record of its own, so it outlasts a killed browser or a
    save in another tab. A diary that an earlier version left is still read, and is never changed.
29. A dream is saved as its mutters, and is replayed with the *edition* of the gentle list that it was
    earned under, or with the first if it names none. **Always: an edition never changes once it's
    out.** QUILT is only in the second, so an older dream that passed it on the way to QUILL is still
    of a quill.
30. **Always: Dreams never hides that something saved couldn't be read.** It says "No dreams yet."
    only once the records have been read, and when it has neither of the next two notices.
31. If the browser won't open its records, one toast says so as the page opens, and so does the top
    of Dreams. You can still play, and a win that can't be saved warns you. The notice stays until the
    records are read, which the page tries again on a reload, or when another tab saves a win.
32. If something saved is damaged, the top of Dreams says so, with no toast. Damage is a record or an
    old diary that can't be read, a damaged diary that the first version set aside, or an entry that
    doesn't replay as a win. It's left as it is, and the other dreams show as usual.
33. The page asks for lasting storage at the first win of each visit, and at no other time. It says
    nothing of the answer.

### Small screens

34. On a phone that's less than 800 pixels high, the titles and monsters shrink, and a bubble shows
    three words. On its side, a phone has the quilt beside the room. Every hand-picked night fits
    360×640 and 844×390 without scrolling.

## What is proved

The proofs are about the code in site/src/rules, for every input. They say that a search's answer is
right, and not that it ever comes.

- **Playing** is proved: mutters, winning, what's in a worry's list and the dream that's earned
  (rules 1 to 4, 6 and 26).
- **The searches miss nothing.** So "no way" is true (22), the count is the fewest (18), the cat's
  three answers are the right ones (19 to 21), and your own worries are judged rightly (11). That a
  way which they find really works is checked on every call, by playing it through.
- **No night skips the check** that plays its solution through, and it allows one mutter more (8).
  A solution that works passes that check. A dealt night, or one of your own, can't be cleared in
  fewer mutters than its par.
- **Pressing a pin, which swaps it needs and which pins count** are proved (12, 15 and 16). No mutters
  can reach a pin that's called broken.
- **A saved win gives back the dream that was earned.** An entry has a dream exactly when it's a win by
  its own edition, with the worries, words and depth that it had then (29). Gathering the entries
  loses no dream, makes none up and makes no deep one light, and a night's best is deep if any is (27).
  It reports damage exactly when an entry isn't a win (32).
- **A search holds at most 75,000 dead ends.**

The compiler also checks that no dream goes in the browser's text storage, which can lose a save. By
the limits in package.stet, only journal.stet writes records, and other code can only read the journal,
record a win or ask for lasting storage. The method that asks is let off the check on text storage,
since the compiler takes asking for a write. It's proved to call none of Stet's writes.

## What is only tested

Every other rule is only tested, and so is all that the page shows and does with the proved ones.
These are the gaps to know of.

- **That a search ends and passes its own check** is tested against a plain search, which shares only
  the gentle list. They're compared on 100 lines of up to four worries and six mutters, and on the
  cat and the count in the hand-picked nights, after blunders and with pins.
- **Following the cat,** hint after hint, is tested to end in sleep and on your pins. The proof covers
  each hint by itself.
- **A search's time** is tested by allowing a set effort for pins that clash, and for words that share
  their letters. A script times six such questions in the built page.
- **The hand-picked nights** are tested to pass their check, and both searches agree with their pars.
  One stands in on any date for which no puzzle can be dealt.
- **Dates** are held by tests for all of 2027 and a few far days. Three of their links are opened in
  several time zones and languages.
- **The gentle list** is built from a table, and a test holds each edition's words, nouns and pictures.
- **Saving and loading** are tested with each byte of a save damaged in five ways, and with a browser
  that refuses its records in four. That the journal removes and changes no dream is tested by doing
  all that a player can with three saved. A script sees that asking for lasting storage stores no
  text, and that no answer changes a win.

Some things were only tried by hand: that the page stays responsive, that dropped work stops, what the
cat and a link say with no worker, and how much memory a search takes. The tests run the sound's code,
but nobody has listened to it.

## Known limits

**Nothing limits a search's time.** Most questions take under a second, but one that wasn't tried may
take minutes. These are the slowest among some 1,800 lines and 40,000 sets of pins, as timed in
Chromium on a desktop. Pins *clash* if, in every order of leaving, one joins letters that a later one
needs apart.

| Question | The slowest found | Seconds |
|-|-|-|
| A line of real words | STALE ALERT LIARS MOLD | 8 |
| A line of nonsense | UTEIN NWUI IWENU TSEWI | 4 |
| Pins that clash | POPPY and POOLS for WORRY and WORLD | 0.1 |
| Pins on a hand-picked night | The cat, with PIES and CLAM for PING and LOCK on night 13 | 0.7 |
| The cat, with pins on your own night | COCOA, SWANS and STAR for the first and last two of ALARM ALERT STEAL ACHE | 12 |
| The count, on your own night | TALES for both LIARS and ALTER, on LIARS ALERT DATES ALTER | 56 |

- With the count, the cat and the form all searching for five minutes, the tab stayed under 600 MB.
- A date's night is dealt without a worker, which can hold the page up for most of a second.
- A browser that refuses lasting storage may still erase dreams when it's short of room.
- If an old diary can't be read, none of its dreams show.
- A tab that's been open since the first edition may miss or misread a newer dream until it's
  reloaded. It changes nothing that's saved.
- Stet's pages are experimental, and this one has only been tried in Chromium.

## Working on the code

| In site/src | What's there |
|-|-|
| rules/ | The rules, the search and the word lists, with no vars or views |
| rules/proofs/ | The proof that the search misses nothing, none of which runs |
| address.stet, evening.stet | Following the address, and the night that's at each one |
| play.stet, thinking.stet | The game in hand with its pins, and the worker for a hard search |
| journal.stet, lasting_storage.stet | The saved dreams, and asking the browser to keep them |
| room/, quilt/, drawers/ | The worries, the controls and the dialogs |
| dreams/, art/ | The dream, and the pictures that it's made of |
| player.tests, old_saves.tests | The steps and the old saves that page tests share |

The dealer passes over a deal that takes too much effort, so even a quicker search can break rule 9.
Read the top of rules/solver.stet before you change it. A page test that wins a night has to provide
`FakeLastingStorage`, or else it runs in Chromium.

To add a gentle word:

1. Put it in rules/motifs.stet.
2. Name it in a new row of rules/editions.stet. Without that row, adding DENT would turn some saved
   tents into dents. Editions can't yet take a word away.
3. Run `stet accept`, and then the tests. A new word can shorten a hand-picked night, or change where
   a date's link leads, and the tests report both. Links that have the word as a worry stop working.

The page uses Stet's look, icons, dialog, toasts and shortcuts. It leaves out extra/undo, since a
game is already its list of mutters, and tabs, since each dialog has one subject. It needs no tooltips,
since the buttons are labeled in words, apart from the sound's switch and the top row on a narrow
screen. The gallery has pages in place of a loop's `row_height`, which would send each test that opens
it to Chromium, where one test's saved dreams can turn up in the next.
