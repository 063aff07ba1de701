# The Crooked House Printer

A giant nozzle prints houses layer by layer, and lately they look seasick. This is a puzzle in a web
page: six cottages and nine call-outs, each with a printer whose faults are drawn afresh every time
you take the job.

1. **Test.** Draw a path on the bed, by dragging, clicking or the arrow keys, or pick a built-in
   shape. Print it, and each wall is measured against your plan.
2. **Diagnose.** Name each fault and its size on the dials. An orange line shows where the concrete
   would be if you were right.
3. **Build.** Your dials become the printer's corrections, and it prints the whole cottage.

You get a star for a straight cottage, one for doing it first time, and one for tests that leave no
doubt while using no more concrete than par. After a crooked cottage the inspector says which dials
were wrong, so running out of concrete is never a dead end.

    stet run --watch    # serves it at http://127.0.0.1:8080
    stet test           # needs Chromium for the page's tests
    stet prove
    stet release        # writes the site to site/dist

It's written in Stet, whose pages are experimental. It has been tried only in Chromium.

## What a path will test

A line under or beside the bed names the dials that printing the path will mark "Tested", such as
"Will test: East–west slack, Skew". Seeing it costs nothing, and changes nothing in the saved game.

- **It names a dial only if that's sure,** whichever printer you have of those that fit your tests so
  far. So it gives nothing away, and a lucky print may mark more dials than it named.
- **It goes by the path and the earlier tests alone.** Hovering, the dials' settings and the concrete
  that's left make no difference.
- **The dials come in their own order,** without those that are already "Tested". With none to name,
  it says "No new dial is sure to be tested."
- **It's blank** while the path has no squares, while a test is still printing, and while a printed
  test is shown in place of the bed.

## Only when you mean it

- **Only a fresh press of a key pays for anything.** A held arrow goes on drawing, or turning the dial
  that it was pressed on. If the focus moves to a button or another dial, its repeats do nothing there.
- **Scrolling never turns a dial.** A finger turns one by a tap, when it lifts, or by a sideways drag.
  A touch that only stops the page gliding isn't a tap, and a drag that's interrupted is taken back.

## Phones and small windows

On a sideways phone, from 568 by 320 up, the bed has the "Will test" line, Undo and "Print test"
beside it, where a thumb can also scroll. Opening the bed brings them all into view, and its pegs are
at least 20 pixels apart. Any sideways window from 560 wide is laid out that way, unless it's both
over 960 wide and over 560 tall.

In any window from 320 by 256 up to 960 wide, the whole printed test stays in view while a dial is
turned, and is at least half as wide or half as tall as the window. It's beside the dials in a
sideways window that has room for both, and otherwise above them.

That picture has its test's name, which is a list that switches it to any other test. Turning a dial
never does. If a test's tab is open, the tab changes too. If "New test" is open, the picture starts
at the latest test, and switching it leaves the bed as it is. The row of tabs keeps the chosen one in
sight.

## Call-outs

On an empty bed, one spiral tells every printer apart. The nine call-outs are jobs where the ground
decides what you can draw. They're all open from the start, and the manor leads on to the first.

- **Each has a fixed site,** with a stake on one peg, and trees, wells, rocks or haystacks on others.
- **Every test starts at the stake,** and its plan can't touch an obstacle's peg. A path stops at the
  peg before, and the page says what's in the way. Crooked concrete prints and measures just as on an
  empty bed, and the cottage is built on clear ground.
- **A built-in shape comes after a lead-in** from the stake, which may be empty. The lead-in is
  printed, measured and charged like any other wall. Built-in shapes alone never earn the par star.
- **Par is the length of the shortest single path** from the stake that tells all the call-out's
  printers apart. The star is earned as at any job, by one test or several. Once this printer's
  cottage stands straight, you can look at one such path for nothing.
- **A saved call-out is damaged** if one of its tests starts away from the stake or touches an
  obstacle. It gets a new printer, and keeps its stars.

## Limits

- With storage full, the game goes on and warns that it couldn't save. A reload then goes back to
  the last save. It refunds a test and keeps the faults, and forgets any later cottage or star.
- If two windows save within a few milliseconds, one move may be lost, even at different jobs.
- A path that hasn't been printed is kept from screen to screen, but not after a reload.
- The keys can't choose where a path starts. At the six jobs it's 3 squares from the west edge and 2
  from the south, from where par can be met.
- A printed test's picture frames the plan and the concrete. With the dials far out, the orange line
  of a winding path can run off it.
- A new printer's faults are drawn afresh, so they may be the last one's. At the shed that's 1 time
  in 12.
- A saved game isn't protected. Anyone can read its faults, or write in a path that's off the bed, or
  99 stars. If it isn't JSON, the game starts afresh without a word, and keeps the old text as
  `crooked-house.unread`.
- On a touch screen 320 wide, a straight cottage's verdict is cut off at the right.
- After "New printer", a test printed in another window can switch this one from the bed to that test.
- In a short window over 960 wide, the picture can scroll away from the lowest dials.

## The faults

Sizes are in motor steps, and a square of the bed is 12 steps. Slack and slip are separate faults for
the east–west motor and the north–south one.

| Fault | Sizes | What it does | Shown up by |
|-|-|-|-|
| Slack | 1 to 6 | A wall on which the motor turns back is that much short. A motor's first run after a reset is never a turn. | Hairpin, Arch |
| Skew | ±1, ±2 | The nozzle drifts that far east for each square north, and back going south. | Set square |
| Slip | 1 to 3 | Each square of a wall after the fourth is that much short. | Long wall, Tall wall |
| Wrong gear | ±1, ±2 | Every square is that much too long or too short. | Set square |

The brief names the first three, and the wrong gear is an addition. Paths run along the grid, so that
lengths are whole numbers, and can cross but can't lay a square twice. Tests print with the
corrections off.

## The rules that it keeps

These are proved, in site/src/rules, except where a rule says that part of it is only tested. The
proofs cover the game's moves. They don't cover saving, loading or what the page shows, so a save
that's lost or damaged can still take back a test, a cottage or a star (see Limits).

- **Faults have fixed whole-number sizes.** No test, dial or cottage changes them, or takes back an
  earlier test or cottage. Only a new printer does, and that starts its job afresh.
- **One job can't spoil another.** Starting, testing, dialing or building at one job leaves every
  other job's faults, tests, charges, dials and stars as they were.
- **A move that can't be taken back is made only on the job as you saw it.** If another window has
  saved a change to that job since, a test, a cottage or a new printer is refused, and nothing
  changes.
- **Each fault does to a wall what the table above says,** and faults on one wall add up.
- **The same path from a reset prints the same way,** whatever has happened in between.
- **Tests are charged by their length before printing.** The concrete that's left is always the
  budget less the length of every test, and is never negative. That the page saves the charge before
  it shows any concrete is only tested.
- **A test is refused only for a reason, and then costs nothing.** It's empty, costs too much or
  breaks its site's rules, or the job is finished or has been changed by another window.
- **At a call-out, every test that's charged starts at the stake, and its plan touches no obstacle.**
  Drawing never leads a path onto an obstacle. That it goes right up to one is only tested.
- **Only faults that the built-in shapes can tell apart are combined.** No two of a job's printers lay
  all its shapes alike, and its budget covers printing them all. At a call-out, each shape is laid
  whole and unturned after its lead-in, and keeps to the site's rules.
- **A call-out's par can be met, whichever printer it has.** The expert's path can be drawn from the
  stake, is as long as par, fits the budget and tells all the printers apart. If it's your only test,
  a straight cottage earns the par star. You can see it once this printer's cottage stands straight,
  and not before.
- **No shorter single path tells a call-out's printers apart.** It's proved that the search for one
  misses no path. That it finds none is only tested, by running it on all nine sites.
- **The advice and the badges can be trusted.** Your tests never rule out the real printer, and the
  count of printers that fit them is exact. A dial is "Tested" exactly when all those printers agree
  on it. After the first test, the advice says "Go ahead!" exactly when the dials are the only
  printer that fits. The shape that it names settles the fault that it names. Its wording, what it
  says you can afford, and that it waits for a test to finish printing, are only tested.
- **Every dial that the "Will test" line names is "Tested" once that path has been printed,** and
  wasn't before. An untested dial is left out only if two printers that fit your tests differ on it,
  and would lay the path alike. The wording, the dials' order and when the line is blank are only
  tested.
- **A dial turns to the size that's asked for,** if the job has that dial, the size is in range and
  the job isn't finished. No other dial moves.
- **The right dials correct any path, and only the right dials pass inspection.** A cottage that fails
  has a corner off the plan. The inspector says how far off the worst corner is, east–west or
  north–south, and blames just the dials that were wrong. That those corners are where the nozzle
  went, and so are all on the plan in a cottage that passes, is only tested.
- **Each star is earned just as it's described above.** A job keeps the most stars that one printer
  has earned there, and no move lowers that.
- **A path that you draw stays on the bed, and never lays a square twice.** Its walls are the squares
  that were drawn. For the built-in shapes and their lead-ins, staying on the bed and laying no square
  twice are only tested. A path that's read from storage isn't checked for either.

The proofs say nothing of a move that stops with an error. They take as given each job's suspects,
count of faults, budget, par and site, and `Job.allows`, which says what printers it can have. The
tests check how many printers that makes, and compare the first site with the owner's map.

In site/src/pictures, it's proved that a point on the bed is rounded to the nearest peg. That the
pegs are painted in those places, so that you get the one that you pointed at, is only tested. The
compiler checks that only the four moves in site/src/page/game.stet write to storage.

These are only tested:

- That par can be met at the six jobs, whichever printer each has. There, it isn't claimed to be the
  least.
- That built-in shapes alone never earn a call-out's par star, that no path meets par at two
  call-outs, and that pars never fall. Those tests try every case.
- That no reading covers concrete or is nearer to another wall than to its own. A wall with no such
  place shows just its letter, and on a dense path those letters can crowd each other and the
  concrete.
- That the page gives those rules the right values, such as the job as you saw it, its tests and the
  path on the bed.
- That the page's text gives away nothing about a fault that no test has paid for.
- That seeing what a path will test costs nothing, and leaves the saved game as it was.
- That damage to one job in a saved game loses nothing else.
- That no held key pays, and that neither a swipe nor a key held from elsewhere turns a dial. A touch
  that stops a gliding page was only tried by hand, since a test's page doesn't glide.
- That the bed, and the printed test with its name, fit the windows described above. The tests try a
  spread of sizes, with emulated touch and no real phone.
- All else that the page shows and does: the pictures, the table, drawing by mouse, touch and keys,
  reloading, two windows at once, and storage that's full or damaged.

These are checked as it runs: a saved job is read only if its faults are allowed, its charges add up
and its tests keep to its site's rules. Otherwise that job gets a new printer, and the stars and the
other jobs are kept. Most indexes and sums outside the rules, and a few inside, are guarded and not
proved.

## The code

- site/src/rules has the printer and the game, with no vars or views. proofs/ keeps the proofs that
  took a long search. The call-outs' maps are in sites.stet. Changing one can make saved tests count
  as damaged, and may need a new par, lead-ins and expert's path.
- site/src/pictures turns those into lists of marks, which tests can read back.
- site/src/page has the views, the saved game and the one file that paints a canvas.

The page uses Stet's look, icons, tabs, dialogs, toasts, shortcuts, extra/undo and extra/data_table.
It leaves out extra/zoomable, since a drag on the bed has to draw and a printed test frames itself.
It has no tooltips, since each dial's meaning is needed all the time, and on a phone. The dials are
the browser's sliders, and the picture's name is its list: widgets/range_slider has two thumbs,
extra/gestures takes a finger away from scrolling, and widgets/menus is for options that need markup.
