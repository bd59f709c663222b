# Luggage Around the Bend

A puzzle in twelve legs. Wedge as few cases as you can into a train's luggage car, so that none
slides when it brakes, speeds up and swings both ways. It's a page of HTML and SVG, written in Stet,
whose pages are experimental. It has only been tried in Chromium.

    stet run --watch    # serves the page, and prints its address
    stet release        # writes the site to site/dist
    stet prove --thorough && stet test --thorough --scripts

## How to play

Drag cases between the rack and the floor, and tap one to turn it. Those with a red tag must travel.
Choose a lurch to see who blocks whom, and press **Depart** to ride. **Hint** chalks a perfect layout
on the floor, a case at a time, and costs nothing. The **?** button lists the keys. Legs can be played
in any order, and the browser remembers each one's packing and best ride.

## The rules

- A case stays still only if a chain of contacts leads from it to a wall, in the direction that it's
  thrown. Cupboards and pillars are walls. There's no friction, so touching side by side holds nothing.
- Every other case slides by whole squares, without turning, until it's held. Each lurch finds the
  cases where the last one left them. Afterward the player's own layout is put back.
- A layout scores if the passenger's cases are all aboard and nothing moves, and that earns a star.
  Coming within one square of the most bare floor possible earns two. Matching it, with the fewest
  cases possible, earns three. A ride that's abandoned before it arrives isn't recorded.

## What's proved

These hold for any floor and layout, whenever the calculation finishes.

- No case is in a wall, on another case or aboard twice, when packed or after any step of a slide
  (layout.stet).
- A case is found to be held exactly when it has a chain of contacts to a wall, and the chain that's
  found is a real one (bracing.stet).
- A lurch moves exactly the cases that have no such chain. They go straight that way, by whole squares
  and without turning, and every case ends up held (sliding.stet).
- A layout scores exactly when every required case is aboard and every case is held all four ways.
  No lurch of a ride that scores moves anything (ride.stet).

## What's only tested

- That a slide finishes, and how far each case goes. It's compared with a model that knows nothing of
  chains, and pushes every possible group of cases.
- The cases' shapes and turns, the count of bare floor, the stars, and keeping the best ride.
- That each leg's "perfect" can be reached, and that nothing bares more floor or uses fewer cases. An
  exhaustive search checks every leg, and is itself compared with riding every layout of the first two.
- What the page shows and does: dragging, touch, keys, Undo, hints, the ride, saving, and a
  phone's screen. One test plays the whole line with the mouse. When the thuds come is tested, but
  nobody has listened to the sounds.

## The code

It's all in site/src, with each file's tests and styles beside it.

| Part | Files |
|-|-|
| The rules | grid, luggage, geometry, layout, bracing, sliding, ride |
| The puzzles | leg, route. To add one, draw its plan in route.stet, and route.tests says if it can be beaten |
| Other plain functions | placing, logbook, timetable, track, trail, outline, cues, words |
| The state | packing, hand, keys, journey, saved |
| The views | app, and the rest |

The page uses Stet's look, icons, dialog, toasts, tooltips, shortcuts and extra/undo. It leaves
extra/sortable, which orders a list and can't drop a shape on a grid. It also leaves widgets/tabs for
the map of the line, since an arrow key there would switch legs at once, ending a ride and clearing Undo.
