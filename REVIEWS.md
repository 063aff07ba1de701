# Reviews

## 2027-01-09, of adc080b

Three bugs, all in the page's controls. None was found in the rules, and no code was changed.

### Bugs, worst first

**1. On a sideways phone the bed fills the screen, and a swipe can't get past it.**

- *Input:* a touch screen, 844 by 390. At The Long Barn, print the Long wall and tap "Draw another".
  Then swipe up to reach "Print test".
- *Right:* the player can see the line that's there to be read "while drawing", and can reach Undo,
  "Print test" and the dials with an ordinary swipe.
- *Seen:* the page scrolls to a bed 812 wide and 491 tall, which hides all else, and its own two
  southern rows of pegs. Each swipe draws walls ("north 4, west 6") and scrolls nothing, even if it
  starts in the margin, 8 pixels from the edge. Two fingers don't scroll either. Only a swipe that
  starts within about 6 pixels of the screen's edge does. It's the same at 667 by 375, 800 by 360
  and 932 by 430. This was Chromium's touch emulation, and not a real phone.

**2. Holding Enter on "Draw another" pays for the unprinted path.**

- *Input:* at The Long Barn, print the Long wall, which leaves 16. Pick the Hairpin, and go back to
  the tab "Test 1". Put the focus on "Draw another", and hold Enter until the key repeats once.
- *Right:* the bed opens with the Hairpin on it, and 16 are left. The player pressed one key, on a
  button that costs nothing, and a test can't be taken back.
- *Seen:* the Hairpin is printed as Test 2, and 8 of 24 are left. Holding Enter in the same way on
  "New printer" or "Print the cottage" does no harm.

**3. After "New printer", another window's test takes the bed away, so the ticket's case 5 fails.**

- *Input:* at The Long Barn, print the Long wall. Click "New printer" and "Start again". Now follow
  case 5: draw east 5, north 1, west 1, and print the Long wall in a second window.
- *Right:* the first window shows 16 of 24 left, and "Will test: East–west slack" under its path,
  as case 5 says. It does if the old printer had no test.
- *Seen:* the first window jumps from "New test" to "Test 1" by itself. The bed goes, with the keys'
  focus, and the line is blank. Clicking "New test" brings back the path and the right line.

### For the owner to decide

- **With storage full, a reload takes back cottages and stars too.** README.md's limit names only a
  refunded test. Three stars at the barn became none. A crooked cottage was forgotten, so the next
  one earned "Right first time". The page does warn that it couldn't save.

### What was tried

All on the built site in Chromium, unless it says otherwise.

- 150 random games, ten at each job, against a separate model: 944 "Will test" lines, 430 tests, and
  their readings, charges, badges, counts of printers, blamed dials and stars. All agreed.
- A separate search of all nine sites, outside the page, found each par to be the least.
- Thirteen window sizes from 320 to 1280 wide. Up to 960, every dial can be seen with the whole
  printed test. The bed doesn't move as the line changes.
- Double clicks, a drag let go off the bed, a second window while a test prints, odd addresses, full
  storage, and saved games that were cut short or had repeated, unknown or null entries.
- A path of 110 walls, and 62 tests at one job. No step took much over 0.2 s.
- README.md's other gaps. Letters crowd on a dense path, but the tape measure has every reading. By
  the picture's arithmetic, the orange line stayed in it on 158,000 random paths and dials.

Not tried: a real phone, a screen reader, other browsers, and two saves within milliseconds.
