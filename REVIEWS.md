# Reviews

## 2027-01-09, at 8cb645f

I played the built page in headless Chromium, with real clicks, keys, drags and touch. I tried reloads, Back and Forward, two tabs, moves in mid-drag, 28 odd links, 25 kinds of damaged stack or list, and storage that's full or blocked. I measured the charts' numbers in random play at 18 widths from 320 to 1920. A separate program checked every setting of the 18 lessons and of 154 random links, read off the page: all were fair, and all 40 tangles were tangles. In four solved puzzles the mud's samples equaled the target's, and no sound that I recorded clipped.

### Bugs, worst first

**1. Back can bring up an out-of-date stack, and the next move then destroys the later work.** It takes only one tab.

- Input: open `?puzzle=13` and stack Copper. Go to `?puzzle=oo-ah-ee.3.1.7` by the address bar, as with a friend's link. Go to lesson 13 by the list, stack Straw and turn it left. Press the browser's Back twice.
- Right: Straw, turned, is over Copper, with the note. README.md and the ticket say that a puzzle opens as it was left, "coming back from another puzzle by any route".
- Seen: only Copper is on the pot, with no note, and Undo is enabled. Turn Cobalt left and reload, and Straw's place and turn are gone for good. If the second visit ends with Start again, Back puts Copper on the pot again.
- The same route wins back stars. Open `?puzzle=2` and switch Curves off, go to that link by the address bar, go to lesson 2 by the list, and take a hint. Back twice shows a bare pot. Stack Copper, turn Cobalt right and stack it: three stars, where the hint should leave one. Going by the list alone, the hinted stack does come back.
- A page test's `back()` isn't how I saw this. I drove Chromium with its default settings, as test/support/chromium.mjs does.

**2. Damage to the list of the latest loses good stacks, and they can be the newest.**

- Input: stack Copper in each of `?puzzle=oo-ah-ee.3.1.11` to `.20`, in that order. Cut the last character off `stack/latest` in local storage. Turn a lid in `oo-ah-ee.3.1.1`, then in `.2`, then in `.3`.
- Right: 11, 12 and 13 go, as the oldest, or else none does. "Nothing that was kept, however damaged, … loses what else the browser has saved."
- Seen: 20, 19 and 18 were deleted in turn, with no warning, though they were undamaged and were the last three that had been moved in. 11 to 17 stayed.

**3. A made-up puzzle that's left solved, or as dealt, does push out a half-finished one.**

- Input: make the same ten stacks, with no damage. Open `oo-ah-ee.3.1.7`, turn Copper right and Undo. Or solve it with three hints.
- Right: all ten are still kept, since README.md says that such a puzzle "never pushes out one that's half finished".
- Seen: nine are kept, and `oo-ah-ee.3.1.11` opens bare. The ticket's "ten made-up puzzles that were last moved in" allows this, so the owner may prefer to drop README.md's promise.

**4. Each lid that's stacked lands in the sky, and then jumps to the pot.** This only affects the picture.

- Input: open `?puzzle=2` at 1280 by 800, stack Copper, and watch the next third of a second.
- Right: the lid comes down the spindle onto the pot.
- Seen: it comes down in the picture's top left corner, behind the title and half off the screen, while the spindle stays bare. A stack that comes back does the same. It shows in both screenshots and a screencast, but I had only headless Chromium.

### For the owner to decide

- **Full storage silently costs a stack that was already saved.** In lesson 13, stack Copper, fill the storage, lift Copper, turn it and reload: the lids are as dealt. README.md says so, and stars that can't be saved do get a warning. Should a stack?
- **One damaged star loses them all.** With stars in lessons 1 and 3, misspell lesson 1's medal in `progress`. The page opens at lesson 1 with no warning, and the next solve saves over lesson 3's star too. The old text is left under `progress.unread`, which the page never reads. Does "nothing that was kept, however damaged" cover the stars?
- **An idle tab can cost the third star.** With Curves off, open lesson 2 in two tabs, and stack Copper in the first. Go to lesson 3 there, switch Curves on and off, go back and solve it: two stars, though curves showed only on the other tab's bare pot. Without that tab it's three. README.md's rule allows this.
- **The slowest links freeze the page for about 4 seconds here,** in a release build, where README.md gave 1.6 from an earlier measurement. They're `?puzzle=oo-oo-oo-oh-oo.4.2.265` and `?puzzle=oo-oo-oo-oo-oh.4.2.6329`. Every random link opened in under half a second.

### What the claims allow

In a copy, I made these three slips together, and `stet prove` still passed all 112 claims. None is in the program.

- `latest_after` returns only copies of the puzzle that was just moved in, which would delete every other made-up puzzle's stack.
- `key_for` gives every lesson the same key, so that each lesson's stack would overwrite the others'.
- `Board.move` reverses the order of all the lids.

## 2027-01-09, a second look, at 49b9b0c

I looked where the review above didn't, in a release build in headless Chromium. The code hasn't changed since then, and I didn't try its four bugs again. Phones and tablets were Chromium's emulation, with touch on. I found no new way to lose a stack or a star, and no panic.

I tried restacking by the handle with a mouse, a finger, taps and keys; phones, tablets and high contrast; shortcuts behind an open panel and with Caps Lock; double clicks; the word maker's sliders; Copy the link; Back in mid-drag and with a panel open; stars and switches after Back; and 5,000 moves in one puzzle. These held up too:

- The captions and numbers on 6,500 cards in random play matched a separate program, down to the nearest "-ish" vowel. So did the six tangles' tips.
- That program found 34,104 made-up puzzles of two or three vowels all fair, and none had a lid that's a spare in one answer and needed in another. I recorded 25 of their closest wrong settings on the page, choosing the deepest cuts. The least shift in the samples was 11.95 dB, against the rule's 12.
- Every word that isn't refused a tangle at once got one, with three lids and with four, from the one seed that I tried. So no refusal is slow.

### Bugs, worst first

**1. Once the page is scrolled, a lid that's dragged by its handle jumps away from the pointer, and on a phone it goes off the screen.** Lesson 5's tip tells the player to drag one, and a phone has to scroll to reach the lids.

- Input: open `?puzzle=5` at 390 by 664 with touch, and scroll to the bottom. Rest a finger on Straw's handle, and move it up 100 pixels.
- Right: Straw stays under the finger, as a lid stays under the mouse when the page isn't scrolled.
- Seen: Straw is drawn 493 pixels above the finger, which is how far the page is scrolled. It's half off the top of the screen, over the charts, and there's only a gap under the finger. In lesson 12, Chalk can't be seen at all. With a mouse at 1280 by 600, scrolled to the bottom of lesson 12, Chalk is drawn 145 pixels too high, between Copper and Cobalt, but drops after Straw. The drop always follows the pointer, so the stack isn't harmed.
- Even unscrolled, at 1280 by 800 in lesson 7, dragging Plum's handle 30 pixels to the right gives the page both scroll bars, and the rows shrink in mid-drag.

**2. If the first touch of a visit is a slow drag of a stacked lid, the mud makes no sound.**

- Input: stack Copper in `?puzzle=13`, and close the tab. Open it in a new tab at 390 by 844 with touch. Before touching anything else, drag Copper's rim 90 pixels to the right, keep the finger down for a second, and lift it.
- Right: "The mud answers each change to its stack aloud." A browser allows no sound until the finger lifts, but it could answer then. It does if the finger lifts at once.
- Seen: Copper turns and Sound is on, but the audio never starts. Its clock was still at 0, 3.5 seconds after the finger lifted. Pressing "Hear the mud" then works. Chromium had the autoplay flag that test/support/chromium.mjs gives it.

**3. On touch screens, some controls don't fit.** This mostly affects the look.

- Input: open `?puzzle=12` at 768 by 1024 with touch. Or open `?puzzle=2` at 320 by 640 with touch.
- Right: each button is whole, and clear of the notches.
- Seen: on the tablet, every Stack and Lift button runs 6 pixels under its lid's rim, across half of the first band's column. It's the same in lessons 2 and 7 at each size that I tried, up to 1280 by 800, and doesn't happen with a mouse. On the phone, "How to play" is cut off and the page is 341 pixels wide, so it slides sideways. It fits at 344.

### For the owner to decide

- **Undo and Start again don't let go of a lid that's held by its handle.** In lesson 13, stack Copper, drag Straw's handle over the pot, press U and release: Copper is lifted, and Straw is then stacked. Shift+R doesn't let go either. README.md says that either "in mid-drag lets go of the lid". Is that only for a drag that turns one?
- **In a light high-contrast theme, the mud's curve can hardly be seen.** With `forced-colors: active`, it's cream on white, and three of the legend's keys are the same black line. The dots and numbers still show. The curves are there "for anyone whose ears need help", so should they follow the theme?
