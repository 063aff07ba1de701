# The Crooked House Printer

A giant nozzle prints houses layer by layer, and lately they look seasick. This is a puzzle in a web
page, for makers and tinkerers. You print short test paths, work out what's wrong with the printer
from the crooked walls, dial in corrections and print a whole cottage.

There are six jobs in the lane, and nine call-outs where the ground decides what you can draw. They
are all open from the start, and the last job in the lane leads on to the first call-out.

## Start it, and play a job

Run `stet run --watch`, and open http://127.0.0.1:8080. The game is written in Stet, whose pages are
experimental, and it has been tried only in Chromium.

A job's faults are drawn afresh each time you take it. This example works whichever ones you get.

1. In a new game, open **Skew-Whiff Lodge**.
2. **Print a test.** Press Tab until the blue bed has the focus. Then press the right, up and left
   arrows, and Enter. That costs 3 squares of concrete, and leaves 21 of 24.
3. **Read the tape measure,** which compares each wall with your plan. Wall 1A is exact. Wall 1B has
   drifted east or west, and wall 1C is short.
4. **Turn the dials.** Set Skew to 1B's drift, plus for east and minus for west, so that "2 west" is
   −2. Set East–west slack to the steps that 1C is short. The orange line shows where the concrete
   would be if your dials were right, and it now follows the walls. The advice says "Go ahead!"
5. **Click "Print the cottage".** Your dials become the printer's corrections. The cottage stands
   straight, and earns three stars.

You can also draw by dragging or clicking, or pick a built-in shape. As you draw, a line under or
beside the bed says what the path will show, such as "Will test: East–west slack, Skew". After a
crooked cottage the inspector says which dials were wrong, so running out of concrete is never a dead
end.

## The faults

Sizes are in motor steps, and a square of the bed is 12 steps. Slack and slip are separate faults for
the east–west motor and the north–south one. SPEC.md names the first three faults, and the wrong gear
is an addition.

| Fault | Sizes | What it does | Shown up by |
|-|-|-|-|
| Slack | 1 to 6 | A wall on which the motor turns back is that much short. A motor's first run after a reset is never a turn. | Hairpin, Arch |
| Skew | ±1, ±2 | The nozzle drifts that far east for each square north, and back going south. | Set square |
| Slip | 1 to 3 | Each square of a wall after the fourth is that much short. | Long wall, Tall wall |
| Wrong gear | ±1, ±2 | Every square is that much too long or too short. | Set square |

## The rules that are proved

The rules in this section are proved for every input, and those in the next are only tested. The
proofs cover the game's moves. They don't cover saving, loading or what the page shows, and they say
nothing of a move that stops with an error. They take as given each job's suspects, count of faults,
budget, par and site, and `Job.allows`, which says what printers it can have.

### Printers and tests

- **Faults have fixed whole-number sizes.** No test, dial or cottage changes them, or takes back an
  earlier test or cottage. Only a new printer does, and that starts its job afresh.
- **Each fault does to a wall what the table says,** and faults on one wall add up.
- **The same path from a reset prints the same way,** whatever has happened in between. A test is
  printed from a reset, with the corrections off.
- **A path that you draw runs along the grid, and stays on the bed.** It can cross itself, but never
  lays a square twice. Its walls are the squares that were drawn. A point on the bed is rounded to the
  nearest peg.
- **Tests are charged by their length before printing.** The concrete that's left is always the
  budget less the length of every test, and is never negative.
- **A test is refused only for a reason, and then costs nothing.** It's empty, costs too much or
  breaks its site's rules, or the job is finished or has been changed by another window.
- **Only faults that the built-in shapes can tell apart are combined.** No two of a job's printers lay
  all its shapes alike, and its budget covers printing them all.

### Dials and advice

- **A dial turns to the size that's asked for,** if the job has that dial, the size is in range and
  the job isn't finished. No other dial moves.
- **The advice and the badges can be trusted.** Your tests never rule out the real printer, and the
  count of printers that fit them is exact. A dial is "Tested" exactly when all those printers agree
  on it. After the first test, the advice says "Go ahead!" exactly when the dials are the only
  printer that fits. The shape that it names settles the fault that it names.
- **The "Will test" line names just the untested dials that the path is sure to mark "Tested",**
  whichever printer you have of those that fit your tests. It leaves one out only if two of those
  printers differ on it, and would lay the path alike. So it gives nothing away, and a lucky print
  may mark more dials than it named.

### Cottages and stars

- **The right dials correct any path, and only the right dials pass inspection.** A cottage that fails
  has a corner off the plan. The inspector says how far off the worst corner is, east–west or
  north–south, and blames just the dials that were wrong.
- **A straight cottage earns up to three stars.** One is for the cottage, and one is for getting it
  right first time. The third is for tests, one or several, that leave no doubt while using no more
  concrete than the job's par.
- **A job keeps the most stars that one printer has earned there,** and no move lowers that.

### Call-outs

On an empty bed, one spiral tells every printer apart. So each call-out has a fixed site, with a stake
on one peg, and trees, wells, rocks or haystacks on others.

- **Every test starts at the stake, and its plan touches no obstacle.** Drawing never leads a path
  onto one.
- **A built-in shape is laid whole and unturned, after a lead-in** from the stake, and keeps to the
  site's rules. The lead-in may be empty, and is printed, measured and charged like any other wall.
- **Par can be met, whichever printer you have.** The expert's path can be drawn from the stake, is
  as long as par, fits the budget and tells all the printers apart. If it's your only test, a
  straight cottage earns the star for par.
- **You can see the expert's path once this printer's cottage stands straight,** and not before.

### Several jobs and windows

- **One job can't spoil another.** Starting, testing, dialing or building at one job leaves every
  other job's faults, tests, charges, dials and stars as they were.
- **A move that can't be taken back is made only on the job as you saw it.** If another window has
  saved a change to that job since, a test, a cottage or a new printer is refused, and nothing
  changes.

The compiler also checks that only the four moves in site/src/page/game.stet write to storage, and
that the page gets an expert's path only by the rule above.

## The rules that are only tested

### Jobs and par

- **A call-out's par is the length of the shortest single path** from the stake that tells all its
  printers apart. The search for a shorter one is proved to miss no path, and a test runs it on all
  nine sites to see that it finds none.
- **Built-in shapes alone never earn a call-out's star for par.** No path meets par at two call-outs,
  and pars never fall from one call-out to the next. These tests try every case.
- **Par can be met at the six jobs in the lane,** whichever printer each has. There, it isn't claimed
  to be the least.
- **The built-in shapes and their lead-ins stay on the bed,** and lay no square twice.
- **A path stops at the peg before an obstacle,** and the page says what's in the way. Crooked
  concrete prints and measures just as on an empty bed, and the cottage is built on clear ground.
- **A cottage's corners are where the nozzle went,** so they're all on the plan if it passes.
- **The jobs are the ones that were meant.** Tests count each job's printers, and compare the first
  site with the owner's map.

### What the page shows

- **The page gives the proved rules the right values,** such as the job as you saw it, its tests and
  the path on the bed. It paints each peg in its place, so you get the one that you pointed at.
- **Its text gives away nothing about a fault that no test has paid for.**
- **Looking costs nothing.** Neither the "Will test" line nor the expert's path changes the saved game.
- **The "Will test" line goes by the path and the earlier tests alone.** Hovering, the dials' settings
  and the concrete that's left make no difference. It lists the dials in their own order, and with
  none to name it says "No new dial is sure to be tested." It's blank while the path has no squares,
  while a test is still printing, and while a printed test is shown in place of the bed.
- **The advice waits for a test to finish printing,** and names a shape only if you can afford it.
- **No reading covers concrete, or is nearer to another wall than to its own.** A wall with no such
  place shows just its letter.

### Keys and fingers

- **Only a fresh press of a key pays for anything.** A held arrow goes on drawing, or turning the dial
  that it was pressed on. If the focus moves to a button or another dial, its repeats do nothing there.
- **Scrolling never turns a dial.** A finger turns one by a tap, when it lifts, or by a sideways drag,
  and a drag that's interrupted is taken back. A touch that only stops the page gliding isn't a tap.
  That last case was only tried by hand, since a test's page doesn't glide.

### Phones and small windows

These tests try a spread of sizes, with emulated touch and no real phone.

- **A sideways window from 560 wide has the bed's buttons beside it,** unless it's both over 960 wide
  and over 560 tall. The "Will test" line, Undo and "Print test" are then where a thumb can also
  scroll. From 568 by 320 up, opening the bed brings them all into view, and its pegs are at least 20
  pixels apart.
- **The whole printed test stays in view while a dial is turned,** in any window from 320 by 256 up to
  960 wide. It's at least half as wide or half as tall as the window. It's beside the dials in a
  sideways window that has room for both, and otherwise above them.
- **That picture has its test's name,** which is a list that switches it to any other test. Turning a
  dial never does. If a test's tab is open, the tab changes too. If "New test" is open, the picture
  starts at the latest test, and switching it leaves the bed as it is.
- **The row of tabs keeps the chosen one in sight.**

### Saving

- **The page saves a test's charge before it shows any concrete.**
- **Damage to one job in a saved game loses nothing else.** Each job is checked as it's read. It's
  damaged if its faults aren't allowed, its charges don't add up, or one of its tests breaks its
  site's rules. It then gets a new printer, and keeps its stars.

All else that the page shows and does is only tested too. That includes its wording, the pictures,
the table, drawing by mouse, touch and keys, reloading, two windows at once, and storage that's full
or damaged. Most indexes and sums outside the rules, and a few inside, are checked as the game runs
and aren't proved.

## Limits

- A save that's lost or damaged can take back a test, a cottage or a star. With storage full, the
  game goes on and warns that it couldn't save. A reload then goes back to the last save, which
  refunds a test and keeps the faults, and forgets any later cottage or star.
- If two windows save within a few milliseconds, one move may be lost, even at different jobs.
- A saved game isn't protected. Anyone can read its faults, or write in 99 stars, or a path that's off
  the bed or lays a square twice. If it isn't JSON, the game starts afresh without a word, and keeps
  the old text as `crooked-house.unread`.
- A path that hasn't been printed is kept from screen to screen, but not after a reload.
- A new printer's faults are drawn afresh, so they may be the last one's. At the shed that's 1 time
  in 12.
- After "New printer", a test printed in another window can switch this one from the bed to that test.
- The keys can't choose where a path starts. At the six jobs in the lane it's 3 squares from the west
  edge and 2 from the south, from where par can be met.
- A printed test's picture frames the plan and the concrete. With the dials far out, the orange line
  of a winding path can run off it.
- On a dense path, the walls' letters can crowd each other and the concrete.
- In a short window over 960 wide, the picture can scroll away from the lowest dials.
- A job that has just opened on a sideways phone takes a swipe to show the whole bed.
- At 320 by 256, the picture's labels are tiny.
- On a touch screen 320 wide, a straight cottage's verdict is cut off at the right.

## The code

    stet test       # needs Chromium for the page's tests
    stet prove
    stet release    # writes the site to site/dist

- site/src/rules has the printer and the game, with no vars or views. The top of jobs.stet lists all
  that a new job needs. The call-outs' maps, lead-ins and experts' paths are in sites.stet, and
  changing a map can make saved tests count as damaged.
- site/src/pictures turns those rules into lists of marks, which tests can read back.
- site/src/page has the views, the saved game and the one file that paints a canvas. Its tests share
  helpers.tests.
- site/layout.css lists the layouts of a job's screen, and says when each applies.
- proofs/ keeps the proofs that took a long search.

The page uses Stet's look, icons, tabs, dialogs, toasts, shortcuts, extra/undo and extra/data_table.
It leaves out extra/zoomable, since a drag on the bed has to draw and a printed test frames itself.
It has no tooltips, since each dial's meaning is needed all the time, and on a phone. The dials are
the browser's sliders, and the picture's name is its list: widgets/range_slider has two thumbs,
extra/gestures takes a finger away from scrolling, and widgets/menus is for options that need markup.
