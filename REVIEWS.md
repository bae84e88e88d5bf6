# Reviews

## 2027-01-08, of 64874c9

One bug was found. It was seen in the release build, in Chromium on a desktop.

### Bug: two pins that clash can keep the quilt counting until the tab crashes

**Input.** Open `?night=WORLD-COUGH-WORRY-COVID`, which is let in within three seconds and allows 10
mutters. Pin POPPY for WORRY, the first word in its bubble. Then pin POOLS for WORLD, which is now
the first word in that bubble.

**The right answer** is "Your pins can't be reached with the mutters left.", within seconds. No
number of mutters reaches both. If WORLD leaves first, as POOLS, its O and R have become one letter,
and POPPY needs them apart. If WORRY leaves first, as POPPY, its W and R have become one letter, and
POOLS needs them apart. The same kind of clash on night 14, EASE for FATE and DEER for FEAR, is
answered at once. README.md says that the count searches until it knows. It warns of minutes for
nonsense lines, but the slowest count that it gives is 7 seconds.

**What it did.** The quilt said "Counting…" for 19 minutes, while the tab grew to 4.4 GB. Then the
tab crashed, out of memory, which ends the game in hand. No answer ever showed. The cat, asked about
the same pins, was still thinking when it was left after 30 seconds. Unpinning either word stops
both, but nothing on the page says so.

**A second input.** On `?night=LEAKS-DOUBT-SHAME-CRASH`, pin APPLE for SHAME and GRASS for CRASH. The
right answer came after 4 minutes 53 seconds, and took 1.8 GB.

### For the owner to decide

README.md names all of these but the last.

- **Should a line of nonsense be allowed to think for minutes?** QWXZV VZXWQ XQVWZ ZVQXW starts such
  a search from the form, or from a link that anyone can send. Leaving does stop it. It wasn't run to
  its end here, and README.md gives eight minutes.
- **Should a damaged old diary be mentioned?** With one bad letter in one of its two entries, both
  dreams left the gallery, and the page said nothing.
- **Should a shared link outlast a new edition?** `?night=TOAST` was a night, and now "doesn't lead
  to a night that can be cleared". The links of 17 dates in 2027 lead to other worries without notice.
- **Should a tab from before the second edition ask to be reloaded?** One showed two of four dreams,
  and left out both that had a quilt. Nothing saved was harmed.
- **Should the page say when it can't read the dreams?** With five saved, and IndexedDB made to
  refuse, it opened at night 1 and said "No dreams yet." It only warns when a later save fails.

### Tried, with nothing wrong

- 2,300 random mutters, pins, take-backs and hints on the fourteen nights, in Chromium. The line, the
  mutters left, the lists' sizes and the crossed-out pins matched a separate model. Following the cat
  won all 60 times, on every whole pin. Nothing scrolled at 360×640 or 844×390.
- In a native build of the rules, 9,800 questions about pins on those nights, and the deals for four
  years of dates, each took under 0.2 s. 400 lines of everyday worries took 2 s at most. The two
  slowest dates opened in under a second in Chromium.
- 26 odd links, the same worry four times, a subfolder, Back and Forward during a slow link, keys
  behind dialogs, double clicks, taking back from a dream, and a worker that couldn't be fetched.
- Two tabs that win at once, a browser killed just after a win, a light dream made deep, and dreams
  earned in a build of the first edition and read by this one.
