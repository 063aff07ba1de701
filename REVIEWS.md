# Reviews

## 2027-01-09, of adc080b

Three bugs, all in the page's controls. None was found in the rules, and no code was changed.

### Bugs, worst first

**1. On a sideways phone the bed fills the screen, and a swipe can't get past it.**

- *Input:* a touch screen, 844 by 390. At The Long Barn, print the Long wall and tap "Draw another".
  Then swipe up to reach "Print test".
- *Right:* the player can see the line that's there to be read "while drawing", and can reach Undo,
  "Print test" and the dials with an ordinary swipe.
- *Seen:* the page scrolls to a bed 812 wide and 491 tall, which hides all else, and its own two
  southern rows of pegs. Each swipe draws walls ("north 4, west 6") and scrolls nothing, even if it
  starts in the margin, 8 pixels from the edge. Two fingers don't scroll either. Only a swipe that
  starts within about 6 pixels of the screen's edge does. It's the same at 667 by 375, 800 by 360
  and 932 by 430. This was Chromium's touch emulation, and not a real phone.

**2. Holding Enter on "Draw another" pays for the unprinted path.**

- *Input:* at The Long Barn, print the Long wall, which leaves 16. Pick the Hairpin, and go back to
  the tab "Test 1". Put the focus on "Draw another", and hold Enter until the key repeats once.
- *Right:* the bed opens with the Hairpin on it, and 16 are left. The player pressed one key, on a
  button that costs nothing, and a test can't be taken back.
- *Seen:* the Hairpin is printed as Test 2, and 8 of 24 are left. Holding Enter in the same way on
  "New printer" or "Print the cottage" does no harm.

**3. After "New printer", another window's test takes the bed away, so the ticket's case 5 fails.**

- *Input:* at The Long Barn, print the Long wall. Click "New printer" and "Start again". Now follow
  case 5: draw east 5, north 1, west 1, and print the Long wall in a second window.
- *Right:* the first window shows 16 of 24 left, and "Will test: East–west slack" under its path,
  as case 5 says. It does if the old printer had no test.
- *Seen:* the first window jumps from "New test" to "Test 1" by itself. The bed goes, with the keys'
  focus, and the line is blank. Clicking "New test" brings back the path and the right line.

### For the owner to decide

- **With storage full, a reload takes back cottages and stars too.** README.md's limit names only a
  refunded test. Three stars at the barn became none. A crooked cottage was forgotten, so the next
  one earned "Right first time". The page does warn that it couldn't save.

### What was tried

All on the built site in Chromium, unless it says otherwise.

- 150 random games, ten at each job, against a separate model: 944 "Will test" lines, 430 tests, and
  their readings, charges, badges, counts of printers, blamed dials and stars. All agreed.
- A separate search of all nine sites, outside the page, found each par to be the least.
- Thirteen window sizes from 320 to 1280 wide. Up to 960, every dial can be seen with the whole
  printed test. The bed doesn't move as the line changes.
- Double clicks, a drag let go off the bed, a second window while a test prints, odd addresses, full
  storage, and saved games that were cut short or had repeated, unknown or null entries.
- A path of 110 walls, and 62 tests at one job. No step took much over 0.2 s.
- README.md's other gaps. Letters crowd on a dense path, but the tape measure has every reading. By
  the picture's arithmetic, the orange line stayed in it on 158,000 random paths and dials.

Not tried: a real phone, a screen reader, other browsers, and two saves within milliseconds.

## 2027-01-09, a second review, of 8b14616

Two more bugs, both in the layout of small windows. None was found in the rules or the saved game.
The code is as the first review saw it, so its three bugs still stand.

### Bugs, worst first

**1. In a small window that's wider than it's tall, the printed test shrinks to nothing.**

- *Input:* a window 320 by 256, which is a screen of 1280 by 1024 at 400% zoom. Or a touch screen 412
  by 400, about what a phone's split screen gives. At Tanglewood Folly, print the long path of the
  ticket's case 7, and scroll to a dial.
- *Right:* the path and the orange line can be seen. README.md says "in any window up to 960 wide,
  the printed test stays in view while a dial is turned", and the advice says to follow that line.
- *Seen:* at 320 by 256 the picture is 0 by 0 pixels, however the page is scrolled, so the player has
  paid for a test that's never shown. At 412 by 400 it's 76 by 61 and can't be read, though at 412 by
  420 it's 380 by 210. It's 54 wide at 390 by 370, and 24 wide at 360 by 330. The tape measure still
  has the readings.

**2. On a phone 320 wide, the verdict on a straight cottage is cut off.**

- *Input:* a touch screen, 320 by 568. At The Long Barn, print the Hairpin, set the right dials and
  print the cottage.
- *Right:* the whole verdict can be read, as all the other screens can at that width.
- *Seen:* the words and the buttons run about 15 pixels past the panel's right edge, which hides them.
  The hint for the missing star is cut at "leave no doubt wi", and goes on "7, for a star". It fits
  at 340 wide.

### For the owner to decide

- **Scrolling with a thumb can turn a dial.** At 390 by 800, set the right dials at Tanglewood Folly,
  and swipe straight up from a slider's track. The page scrolls, and that dial jumps to where the
  thumb landed and is saved: north–south slack went from 4 to 0.
  A bare slider does the same in Chromium, but here six of them lie where a right thumb scrolls. "Go
  ahead!" goes away, so only a player who was guessing anyway gets no new warning.
- **A sideways phone over 960 wide loses the top of the picture.** At 1004 by 412, with the dial for the
  wrong gear in view, the northern wall of case 7's path is off the screen. README.md's "On a phone"
  holds only up to 960.
- **On a phone, the tabs don't follow a new test.** At 390 wide, the sixth tab is cut off. After 12
  tests the row still shows Test 1 to Test 5, so nothing on the screen says which test is pictured.

### What was tried

All on the built site in Chromium, with emulated touch, unless it says otherwise.

- About 2,600 random steps in two windows on one job, with animations, resizing and reloads. There was
  no page error, no charge or cottage without a click for it, and neither window fell behind.
- Two windows printing at different jobs, eight times at each gap. A test was lost 8 times at 0 ms, 4
  at 5 ms, once at 10 ms and never from 20 ms. That's README.md's limit, and too quick for one player.
- Back with a question open, a page restored from the browser's cache, a frozen tab, and storage
  cleared from another window. No saved type has changed since before the ticket.
- Double clicks and taps where "Print test" comes up under "Draw another". They paid nothing.
- Undo after a blocked key, a second Clear and the same shape twice. Of 250 random paths, a shake of
  one pixel in the last click changed one, by going on round a wall to the peg that was clicked.
- Every screen at 320, 360, 568 and 667 wide, for text that's cut off. Shift+Tab never put the focus
  behind the picture. Dark mode, forced colors, and the names and statuses that a screen reader gets.
- Tanglewood Folly with the processor slowed four times: about 0.07 s a key or a dial.
- A cottage with all six dials far out. Its east end leaves the picture, and the verdict is whole.
- By the picture's arithmetic, with faults and dials at their extremes, the orange line stayed in it
  on 166,000 random paths, though once by just 2 pixels.

Not tried: a real phone, a real screen reader, and other browsers.
