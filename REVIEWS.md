# Reviews

Both bugs below have since been fixed. The page also now says when dreams can't be read, and asks for
lasting storage. README.md has the times as they are today.

## 2027-01-08, of 64874c9

One bug was found. It was seen in the release build, in Chromium on a desktop.

### Bug: two pins that clash can keep the quilt counting until the tab crashes

**Input.** Open `?night=WORLD-COUGH-WORRY-COVID`, which is let in within three seconds and allows 10
mutters. Pin POPPY for WORRY, the first word in its bubble. Then pin POOLS for WORLD, which is now
the first word in that bubble.

**The right answer** is "Your pins can't be reached with the mutters left.", within seconds. No
number of mutters reaches both. If WORLD leaves first, as POOLS, its O and R have become one letter,
and POPPY needs them apart. If WORRY leaves first, as POPPY, its W and R have become one letter, and
POOLS needs them apart. The same kind of clash on night 14, EASE for FATE and DEER for FEAR, is
answered at once. README.md says that the count searches until it knows. It warns of minutes for
nonsense lines, but the slowest count that it gives is 7 seconds.

**What it did.** The quilt said "Counting…" for 19 minutes, while the tab grew to 4.4 GB. Then the
tab crashed, out of memory, which ends the game in hand. No answer ever showed. The cat, asked about
the same pins, was still thinking when it was left after 30 seconds. Unpinning either word stops
both, but nothing on the page says so.

**A second input.** On `?night=LEAKS-DOUBT-SHAME-CRASH`, pin APPLE for SHAME and GRASS for CRASH. The
right answer came after 4 minutes 53 seconds, and took 1.8 GB.

### For the owner to decide

README.md names all of these but the last.

- **Should a line of nonsense be allowed to think for minutes?** QWXZV VZXWQ XQVWZ ZVQXW starts such
  a search from the form, or from a link that anyone can send. Leaving does stop it. It wasn't run to
  its end here, and README.md gives eight minutes.
- **Should a damaged old diary be mentioned?** With one bad letter in one of its two entries, both
  dreams left the gallery, and the page said nothing.
- **Should a shared link outlast a new edition?** `?night=TOAST` was a night, and now "doesn't lead
  to a night that can be cleared". The links of 17 dates in 2027 lead to other worries without notice.
- **Should a tab from before the second edition ask to be reloaded?** One showed two of four dreams,
  and left out both that had a quilt. Nothing saved was harmed.
- **Should the page say when it can't read the dreams?** With five saved, and IndexedDB made to
  refuse, it opened at night 1 and said "No dreams yet." It only warns when a later save fails.

### Tried, with nothing wrong

- 2,300 random mutters, pins, take-backs and hints on the fourteen nights, in Chromium. The line, the
  mutters left, the lists' sizes and the crossed-out pins matched a separate model. Following the cat
  won all 60 times, on every whole pin. Nothing scrolled at 360×640 or 844×390.
- In a native build of the rules, 9,800 questions about pins on those nights, and the deals for four
  years of dates, each took under 0.2 s. 400 lines of everyday worries took 2 s at most. The two
  slowest dates opened in under a second in Chromium.
- 26 odd links, the same worry four times, a subfolder, Back and Forward during a slow link, keys
  behind dialogs, double clicks, taking back from a dream, and a worker that couldn't be fetched.
- Two tabs that win at once, a browser killed just after a win, a light dream made deep, and dreams
  earned in a build of the first edition and read by this one.

## 2027-01-08, a second review, of b75ac32

The code is as it was for the first review, so that bug is still open. One more was found, in the
release build, in Chromium on a desktop. No answer was wrong, and no dream was lost.

### Bug: four ordinary words can take five minutes to be let in

**Input.** In a fresh browser, open Nights, and enter "liars alert dates alter" as your own worries.
No pin is needed.

**The right answer** is a night that allows 10 mutters, within seconds. D→C, I→E, L→P, T→K, A→S, E→A,
P→T, R→W and K→R clear it, and a small search in C++ found that par in 7 seconds. README.md gives 20
seconds for the slowest everyday lines, and warns of minutes only for nonsense.

**What it did.** The form said "Thinking about those…" for 4 minutes 57 seconds, and then gave that
night. Its link, `?night=LIARS-ALERT-DATES-ALTER`, showed an empty room for 5 minutes 58 seconds, and
a reload began the wait again. The form's run stayed under 300 MB.

**More inputs.** "waste stare alert steal" was let in after 2 minutes 21 seconds, and "later races
alarm steal" was refused after 2 minutes 8 seconds. The C++ search gave the same answers in 2.5 and
0.7 seconds. Such lines are rare. Of 986 lines of real words that were chosen to share or repeat their
letters, 50 took over 5 seconds, and six took over a minute.

### For the owner to decide

- **Should the page ask the browser to keep its dreams for good?** README.md says that a dream must
  never vanish. With several saved, `navigator.storage.persisted()` was false, and the page never asks.
  So a browser that's short of room may erase them all, and there's no way to save a copy. No such
  erasing was seen here.

### Tried, with nothing wrong

- What the searches say, against a separate plain search, on 86 dates and lines of one's own: 504
  counts, 530 of the cat's answers of all three kinds, 53 pars, and the order and headings of 289
  lists. The plain search gave up on 93 more, and the cat was only asked with five mutters or fewer left.
- The cat with no pins, after 1,770 first mutters on everyday lines of four. The slowest, A→C on
  `?night=ALARM-PRICE-LEAK-SALES`, took 26 seconds, and all but four took under 10.
- Blocked site data and a full quota, which both warn at the win. Site data cleared during a game,
  going Back to the page after another tab's win, and 1,500 wins, with which it opens in under a second.
- The keyboard after the focused button is disabled or removed, a held Enter, an open list during Back
  or the cat's late answer, 17 odd entries in the form, and five other languages.
- All fourteen dreams and every picture, by eye. Six more screen sizes, high contrast, the copied link,
  and that sound starts once it's switched on. Nobody has listened to it yet.
