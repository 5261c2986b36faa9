# Reviews

## 2027-01-09, at 8cb645f

I played the built page in headless Chromium, with real clicks, keys, drags and touch. I tried reloads, Back and Forward, two tabs, moves in mid-drag, 28 odd links, 25 kinds of damaged stack or list, and storage that's full or blocked. I measured the charts' numbers in random play at 18 widths from 320 to 1920. A separate program checked every setting of the 18 lessons and of 154 random links, read off the page: all were fair, and all 40 tangles were tangles. In four solved puzzles the mud's samples equaled the target's, and no sound that I recorded clipped.

### Bugs, worst first

**1. Back can bring up an out-of-date stack, and the next move then destroys the later work.** It takes only one tab.

- Input: open `?puzzle=13` and stack Copper. Go to `?puzzle=oo-ah-ee.3.1.7` by the address bar, as with a friend's link. Go to lesson 13 by the list, stack Straw and turn it left. Press the browser's Back twice.
- Right: Straw, turned, is over Copper, with the note. README.md and the ticket say that a puzzle opens as it was left, "coming back from another puzzle by any route".
- Seen: only Copper is on the pot, with no note, and Undo is enabled. Turn Cobalt left and reload, and Straw's place and turn are gone for good. If the second visit ends with Start again, Back puts Copper on the pot again.
- The same route wins back stars. Open `?puzzle=2` and switch Curves off, go to that link by the address bar, go to lesson 2 by the list, and take a hint. Back twice shows a bare pot. Stack Copper, turn Cobalt right and stack it: three stars, where the hint should leave one. Going by the list alone, the hinted stack does come back.
- A page test's `back()` isn't how I saw this. I drove Chromium with its default settings, as test/support/chromium.mjs does.

**2. Damage to the list of the latest loses good stacks, and they can be the newest.**

- Input: stack Copper in each of `?puzzle=oo-ah-ee.3.1.11` to `.20`, in that order. Cut the last character off `stack/latest` in local storage. Turn a lid in `oo-ah-ee.3.1.1`, then in `.2`, then in `.3`.
- Right: 11, 12 and 13 go, as the oldest, or else none does. "Nothing that was kept, however damaged, … loses what else the browser has saved."
- Seen: 20, 19 and 18 were deleted in turn, with no warning, though they were undamaged and were the last three that had been moved in. 11 to 17 stayed.

**3. A made-up puzzle that's left solved, or as dealt, does push out a half-finished one.**

- Input: make the same ten stacks, with no damage. Open `oo-ah-ee.3.1.7`, turn Copper right and Undo. Or solve it with three hints.
- Right: all ten are still kept, since README.md says that such a puzzle "never pushes out one that's half finished".
- Seen: nine are kept, and `oo-ah-ee.3.1.11` opens bare. The ticket's "ten made-up puzzles that were last moved in" allows this, so the owner may prefer to drop README.md's promise.

**4. Each lid that's stacked lands in the sky, and then jumps to the pot.** This only affects the picture.

- Input: open `?puzzle=2` at 1280 by 800, stack Copper, and watch the next third of a second.
- Right: the lid comes down the spindle onto the pot.
- Seen: it comes down in the picture's top left corner, behind the title and half off the screen, while the spindle stays bare. A stack that comes back does the same. It shows in both screenshots and a screencast, but I had only headless Chromium.

### For the owner to decide

- **Full storage silently costs a stack that was already saved.** In lesson 13, stack Copper, fill the storage, lift Copper, turn it and reload: the lids are as dealt. README.md says so, and stars that can't be saved do get a warning. Should a stack?
- **One damaged star loses them all.** With stars in lessons 1 and 3, misspell lesson 1's medal in `progress`. The page opens at lesson 1 with no warning, and the next solve saves over lesson 3's star too. The old text is left under `progress.unread`, which the page never reads. Does "nothing that was kept, however damaged" cover the stars?
- **An idle tab can cost the third star.** With Curves off, open lesson 2 in two tabs, and stack Copper in the first. Go to lesson 3 there, switch Curves on and off, go back and solve it: two stars, though curves showed only on the other tab's bare pot. Without that tab it's three. README.md's rule allows this.
- **The slowest links freeze the page for about 4 seconds here,** in a release build, where README.md gave 1.6 from an earlier measurement. They're `?puzzle=oo-oo-oo-oh-oo.4.2.265` and `?puzzle=oo-oo-oo-oo-oh.4.2.6329`. Every random link opened in under half a second.

### What the claims allow

In a copy, I made these three slips together, and `stet prove` still passed all 112 claims. None is in the program.

- `latest_after` returns only copies of the puzzle that was just moved in, which would delete every other made-up puzzle's stack.
- `key_for` gives every lesson the same key, so that each lesson's stack would overwrite the others'.
- `Board.move` reverses the order of all the lids.
