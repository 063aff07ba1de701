# The Crooked House Printer

A giant nozzle prints houses layer by layer, and lately they look seasick. This is a puzzle in a web
page: six cottages, each with a printer whose faults are drawn afresh every time you take the job.

1. **Test.** Draw a path on the bed, by dragging, clicking or the arrow keys, or pick a built-in
   shape. Print it, and each wall is measured against your plan.
2. **Diagnose.** Name each fault and its size on the dials. An orange line shows where the concrete
   would be if you were right.
3. **Build.** Your dials become the printer's corrections, and it prints the whole cottage.

You get a star for a straight cottage, one for doing it first time, and one for tests that leave no
doubt while using no more concrete than par. After a crooked cottage the inspector says which dials
were wrong, so running out of concrete is never a dead end.

    stet run --watch    # serves it at http://127.0.0.1:8080
    stet test           # needs Chromium for the page's tests
    stet prove
    stet release        # writes the site to site/dist

It's written in Stet, whose pages are experimental. It has been tried only in Chromium.

## The faults

Sizes are in motor steps, and a square of the bed is 12 steps. Slack and slip are separate faults for
the east–west motor and the north–south one.

| Fault | Sizes | What it does | Shown up by |
|-|-|-|-|
| Slack | 1 to 6 | A wall on which the motor turns back is that much short. A motor's first run after a reset is never a turn. | Hairpin, Arch |
| Skew | ±1, ±2 | The nozzle drifts that far east for each square north, and back going south. | Set square |
| Slip | 1 to 3 | Each square of a wall after the fourth is that much short. | Long wall, Tall wall |
| Wrong gear | ±1, ±2 | Every square is that much too long or too short. | Set square |

The brief names the first three, and the wrong gear is an addition. Paths run along the grid, so that
lengths are whole numbers, and can cross but can't lay a square twice. Tests print with the
corrections off.

## The rules that it keeps

These are proved, in site/src/rules:

- **Faults have fixed whole-number sizes.** No test, dial or cottage changes them.
- **The same path from a reset prints the same way,** whatever has happened in between.
- **Tests are charged by their length before printing.** The concrete that's left is always the
  budget less the length of every test, and is never negative. A test is refused only if it's empty,
  costs too much or the job is finished, and then nothing changes. That the page saves the charge
  before it shows any concrete is only tested.
- **Only faults that the built-in shapes can tell apart are combined.** Two printers that a job could
  have never lay all of that job's shapes alike, and its budget covers printing them all.
- **The right dials correct any path, and only the right dials pass inspection.** That's proved of
  each wall's length and drift. Adding those up into corners, and drawing them, is only tested.
- **Printing a cottage never lowers a job's best stars.**

These are only tested:

- What each fault does to a wall, by hand and against a model that turns the motors a step at a time.
- That par can be met on every job, whichever printer it has. Par isn't claimed to be the least.
- The advice, the "Tested" badges and which stars are earned.
- That a drawn path stays on the bed.
- All that the page shows and does: the pictures, the table, drawing by mouse, touch and keys,
  reloading, two windows at once, storage that's full or damaged, and a phone's screen.

The game is kept in the browser's storage, so anyone who looks there can read the faults.

## The code

- site/src/rules has the printer and the game, with no vars or views.
- site/src/pictures turns those into lists of marks, which tests can read back.
- site/src/page has the views, the saved game and the one file that paints a canvas.

The page uses Stet's look, icons, tabs, dialogs, shortcuts, extra/undo and extra/data_table. It leaves
out extra/zoomable, since a drag on the bed has to draw and a printed test frames itself. It has no
toasts or tooltips, since the advice and each dial's meaning are needed all the time, and on a phone.
