# Luggage Around the Bend

This is a puzzle about packing a train's luggage car. The train brakes, speeds up and swings both ways, and any
case that isn't braced slides across the floor. You wedge the cases so that none can move, and try to leave as
much floor bare as you can. The line has twelve puzzles, which are called legs. You can also make legs of your
own, called charters, and send them to friends.

The game is a page of HTML and SVG. It's written in Stet, whose pages are experimental, and it has only been
tried in Chromium.

## Start it, and win the first leg

Run this in the project's folder, and open the address that it prints.

    stet run --watch

The game opens on Little Wobbling, with an empty car and a rack of four cases. The trombone case has a red tag,
so it must travel. The others are spares to brace it with.

1. Click the trombone case twice. Each click gives it a quarter turn.
2. Drag it into the top left corner of the floor, onto the squares marked T below.
3. Click the boot box once, and drag it onto the squares marked B.
4. Press **Depart**, and watch the ride or press **Skip ahead**.

```
T T T B
T . B B
. . B .
```

Whichever way the train throws them, each case is stopped by a wall, or by the other case and then a wall. You
earn three stars, and the verdict says:

    Perfectly packed!
    2 cases stayed put, with 4 squares of bare floor. Nobody could leave more.

Press **Next leg** to go on, or choose any leg from the map at the top.

## What you can rely on

The heart of the puzzle is proved, for any floor and layout. Cases never overlap, exactly those that aren't
braced slide, and a layout scores exactly when the passenger's cases are aboard and nothing moves. It's also
proved that no ride makes your best worse, that saving one leg touches no other, and that a link is read back
as the puzzle that was shared.

It's only tested that no layout beats a leg's or a charter's "perfect". The page itself is only tested too: what
it draws, what clicks and keys do, and how it uses the browser's storage. The full lists are under
[What's proved](#whats-proved) and [What's only tested](#whats-only-tested).

## The rules of the puzzle

- A case stays still only if a chain of contacts leads from it to a wall, in the direction that it's
  thrown. Cupboards and pillars are walls. There's no friction, so touching side by side holds nothing.
- Every other case slides by whole squares, without turning, until it's held. Each of a ride's four lurches
  finds the cases where the last one left them. Afterward your own layout is put back.
- A layout scores if the passenger's cases are all aboard and nothing moves, and that earns a star.
- A leg's perfect is the most bare floor that a scoring layout can leave, with the fewest cases that leave that
  much bare. Coming within one square of that floor earns two stars, and matching both numbers earns three.
  Fewer cases may score and yet cover more floor. Take Jazz Night, a charter of 4 columns by 3 rows where the
  saxophone case must travel, and the hatbox, the valise and the sextant case are spare. Two cases can score
  there, with 2 squares bare, but its perfect has three, with 4 bare.
- Your best on a leg is the ride with the most bare floor. Fewer cases break a tie, and in a dead heat the
  earlier ride stands.

## What must always hold

- A perfect can be reached, and no layout beats it, whatever a link says.
- No ride makes a best worse.
- Nothing that's saved for one leg or charter changes another's stars or packing. That includes making, opening,
  playing, editing and removing a charter.
- An update loses nothing. What an earlier version saved is still there, with the charters in the same order.
  A layout that earned stars earns as many, and a link goes on working.
- A link gives exactly the puzzle that was shared, or none. Opening it never costs another charter, whatever
  other tabs are doing.
- A new name alone never costs a charter its packing or its stars.
- An edit that isn't saved changes nothing.
- Each press on Undo or Redo is one move, while there are moves left. So a run of presses leaves the same
  packing, on the floor and saved, whether it's quick or slow.
- A double click on any other button, or on a charter's row, saves nothing that a single click wouldn't.

## The finer rules

### Controls

- You drag cases between the rack and the floor, and each click or tap on one turns it. The **?** button lists
  the keys.
- Choosing a lurch shows who blocks whom. **Hint** chalks a perfect layout on the floor, a case at a time, and
  costs nothing. **Restore** brings back your best layout. Both it and **Clear** can be undone.
- A click that no pointer made, as from a screen reader or a voice, does what Enter does. It loads a case
  from the rack, and moves one on the floor to its next place.
- When a click or a tap closes a panel, such as a list, a question or the verdict, or scrolls the page, or presses
  Stop, that spot takes no presses for half a second. So the second half of a double click does nothing to what
  was behind it, even to Undo or Redo.
- Sound ignores the second half of a double click, but counts a third click and every key. A run of clicks on
  Depart doesn't skip the ride.

### Saving

- The browser remembers each leg's packing and best. Tabs that are on the same leg pack the same car, and a move
  in one clears the others' Undo.
- A ride counts once the train has left, and earns the same however it ends: by arriving, Skip ahead,
  Escape, another leg, a reload or closing the tab. The tab that's riding shows the new stars and best
  only once the ride has arrived or been left, and other tabs show them at once. A packing that never
  departed earns nothing.
- A packing or a best that can't be read starts afresh. Saving on other legs leaves it in storage, along with
  any for a station that this version doesn't know, so a version that can read them gets them back. If the
  whole text can't be read, the game starts afresh.
- A charter that can't be read is left out of the list, and stays in storage too. Making its puzzle
  again, or opening its link, brings it back with its packing and stars.

### Charters

**Charters** lists yours, oldest first, and leads to the workshop, where they're designed.

- A design has a floor of 3 to 9 columns by 3 to 6 rows, with any squares as walls, and a rack of 1 to 7
  different cases, of which at least one must travel. It starts from an empty car, or from a copy of
  any leg or charter. A charter's rack is always in the game's own order, with those that must travel first.
  A wall that a smaller floor leaves out comes back if the floor grows again.
- Its name has 1 to 30 characters, after trimming. A character is what a reader takes for one, such as a
  letter with its accents, or a whole emoji. A name of over 1,920 bytes counts as too long, so that a link
  can't fill the browser's storage with accents.
- **Make charter** works out the perfect, and opens the charter with an empty car. The search never
  guesses. Stop, a puzzle that nothing can hold and one that's too hard to check all make no charter,
  and leave the design in the workshop. Changing the design or leaving the workshop stops the search too.
- **The limit of work is 10,000,000 tries,** each of which puts one case down. It's the same on every machine,
  and took 4 seconds on the one where it was measured. The hardest of the twelve legs, Corkscrew Summit, takes
  102,074 tries and a tenth of a second. Those that were found to pass the limit have seven cases, mostly small,
  on an open floor of 9 by 6.
- A charter plays by all of a leg's rules. Its stars stay out of the line's total, and it has no Next leg.
- Two charters are the same puzzle when their floors, their racks and the cases that must travel are the
  same. Making or opening one that you have opens yours, and says so. Names tell nothing apart, and a copy
  of a leg has stars of its own.
- **Edit** opens the workshop on a charter's design. **Save changes** has Make charter's limits, refusals and
  Stop, and opens the charter, which keeps its place in the list. The twelve legs can't be edited.
  - If the puzzle is the same, there's no search, and only the name changes. Any other tab that's on
    it shows the new name, and keeps its ride, its hints and its Undo.
  - Otherwise its perfect is worked out afresh, and it starts again with an empty car and no stars. If it has
    stars to lose once the search has succeeded, the page asks first. Any other tab that was on it goes to the
    first leg.
  - It's refused if another of your charters has the new puzzle, even one that can't be read, or if another tab
    has meanwhile removed the charter or changed its puzzle. If two tabs name it, the later name stands.
  - Stop, a refusal or declining leaves the edit in the workshop, and leaving the workshop drops it. Start from
    replaces the edit's design, and it's still an edit. A design that you hadn't yet made is kept apart, and
    Workshop leads back to it.
- **Remove** asks first, and then drops the charter, its packing and its best. Any tab that's on it goes to
  the first leg. A tab that's sent there, by Remove or by an edit, doesn't change which leg a reload opens.
- **Share** shows a link and copies it. The link holds the puzzle and its name as they are then, and nothing
  else, so no later edit changes it. Opening it works out the perfect afresh, and adds and opens the charter,
  once. After a link that isn't whole, Stop or a refusal, nothing is saved, and you're on the leg that you
  were last on. Links that open together are all added, and every tab lists them in the same order.

### The screen

- Messages keep clear of the floor, the verdict, Depart and the buttons beside it. They're above those buttons in a
  wide window, and above the car on a phone, where several cover the header. Over a dialog they're at the top. The
  newest comes first, and if there are too many for their room, they scroll.
- On a phone that's on its side, the car stays on the left, and the rack and Depart are beside it, all in
  view without scrolling. The passenger's ticket and the lurches are below Depart.
- In a contrast theme, stars that are earned are solid and the rest are hollow.

## Limits

- Undo doesn't outlast a reload or a change of leg. So a packing that Clear or Restore replaced is then
  gone, unless it's the leg's best.
- A browser that's killed may lose its last minute of saves.
- All the packings share one storage key, and all the bests another. Each new charter has a key of its own, but
  early versions of the game kept every charter under one, and any that they made are still there. If two tabs
  change a shared key within a few milliseconds, one change may be lost. Opening a link changes none of them.
- Those early versions list only the charters under that one key, and leave the others in storage.
- On a phone that has been scrolled down, a message may lie over the car.
- At 320 by 568 and 568 by 320, a move may shift the toolbar by 15 pixels, as "must travel" wraps on the rack. So a
  run of presses on the edge of Undo or Redo may slip off the button.
- A design that hasn't been made, or an edit that hasn't been saved, doesn't outlast a reload.
- If the browser has no room for an edit, the page says so, and it may last only until a reload. The charter is
  then back as it was stored, with its packing and stars.
- A charter's perfect layout is saved with it. Each time that it's read, it's checked to score, but isn't
  searched for again. So someone who edits their own storage can give themselves an easier perfect.
- The search is downloaded when it's first needed. If it can't be, the page says so, and makes no
  charter and saves no new puzzle. You can try again without a reload.
- A link that has lost everything after its `#` is just the game's address, and opens it without a word.
- No real screen reader has been tried.

## What's proved

These hold for any floor and layout. A ride is proved to end, but not to end without a panic, and no
proof says anything about a call that panics.

- **Packing** (layout.stet). No case is in a wall, on another case or aboard twice. A case can be put
  down exactly where it has room. Putting one down or taking it off changes neither the floor nor any
  other case, and brings no other aboard. Loading a list of cases skips just those that have no room.
  The bare floor is every open square that's under no case, once each.
- **Placing** (placing.stet). If a place is found for a case that's dropped, loaded, turned or nudged,
  it's for that same case, and has room.
- **Holding** (bracing.stet). A case is found to be held exactly when it has a chain of contacts to a
  wall, and the chain that's found is a real one.
- **Sliding** (sliding.stet, and `Slide` in ride.stet). Every lurch, in a ride or a preview, moves exactly
  the cases that have no such chain. They go straight that way, by whole squares and without turning,
  never through a wall or each other, and every case ends up held. The distance that's worked out for
  each case is its own.
- **Riding** (ride.stet). The four lurches come in order. The first finds the player's layout, and each
  other one finds the cases where the last left them. A case counts as having moved exactly when some
  lurch found it loose, and as left behind exactly when it's required and isn't aboard.
- **Scoring** (ride.stet, leg.stet). A layout scores exactly when every required case is aboard and
  every case is held all four ways, so a ride that doesn't score always has a case to blame. The score
  is the number of bare squares and of cases. Stars follow the rule above, so long as no layout bares more
  than the leg's "perfect", and a better score never earns fewer.
- **Saves** (logbook.stet), for legs and charters alike.
  - Whatever is in storage, a leg's packing and best are on its own floor, with only its rack's cases, and
    score by the rule above. If nothing was saved for it, or that can't be read, its car is empty.
  - Only a layout that belongs to the leg can be saved, and it's read back as it was.
  - A ride replaces the best exactly when it scores better, so a best never gets worse.
  - A move is saved exactly when the saved packing is still the one that it was made on.
  - Saving or dropping one leg's entry touches no other, even one that can't be read. No other entry
    affects what a leg reads back.
- **Which is which** (design.stet, puzzle.stet, charter.stet). A design's puzzle has just its floor, its
  walls, its rack and its cases that must travel. Two charters share their saves exactly when all those are
  the same, and none shares with a leg of the line. Adding a charter touches no other, and changes nothing
  if you already have its puzzle.
- **The list** (charter.stet). Charters are stored under several keys. The list that's gathered from them has an
  entry for every puzzle that's under any of them, and no entry that isn't stored. The proofs of adding and
  editing are about a single list. Which key is then written (shelves.stet), the order across keys, and which
  of a puzzle's entries is shown are only tested.
- **Editing** (charter.stet).
  - A new name alone never costs a charter its packing or its stars. What's proved is that renaming changes
    only the name, and that packing and stars don't depend on it. That the page treats such an edit as a
    renaming is only tested.
  - A new puzzle that has passed its search takes the old one's place in the list, unless the charter is gone
    or the list already has that puzzle. That its name and perfect are stored, and that its car and stars
    start afresh, are only tested.
  - Neither kind of edit touches another charter in the list, and one that the list refuses leaves it as it was.
- **A charter's perfect can be reached** (charter.stet). It's the score of a layout that scores on that
  charter's floor, with its cases. That holds because it's checked each time that the charter is read, which
  is always before it opens. That no layout beats it is only tested.
- **Links** (link.stet). What's written after the `#` is read back as the same puzzle and name. Cut short anywhere,
  it's refused. Nothing is accepted but the very text that would be written for a puzzle and name within the limits.

The proofs take as given the cases' shapes and turns, which way each lurch throws, and each leg's
station, floor, rack and "perfect". Two steps that the rules for charters rely on are only tested: that Edit
and Copy start from the charter's own design, and that a puzzle's walls become the walls of its car.

No proof covers the page itself: what it draws, what a click or a key does, what it passes to the rules, or
the browser's storage. So it isn't proved that an edit that's stopped or dropped changes nothing.

## What's only tested

**The puzzles**

- Tests check the cases' shapes and turns, which way each lurch throws, and how a leg's plan is read. They also
  check that each leg has a station of its own, since saves are filed under its name.
- An exhaustive search checks that each leg's perfect can be reached, and that nothing bares more floor or uses
  fewer cases. That search is itself compared with riding every layout of the first two legs.
- The charters' search has to find a perfect that no layout beats, and to be right when it says "Nothing can
  hold". It's compared with riding every layout of 400 small designs, with the separate search above on 300
  designs of up to 9 by 6, and with the twelve legs. It's also tested that running out of work never changes an answer.
- In case the claims misread the brief, sliding is compared with a model that knows nothing of
  chains, and pushes every possible group of cases.

**Saves and updates**

- Tests split the saved text into entries and write them back as they were, whatever JSON they hold. They also
  open what the first version saved.
- released.tests checks that no update to the twelve legs costs stars. It lists them as they were released, and
  fails if a station is renamed, a floor or a case's shape at any turn changes, a case leaves a rack or
  becomes required, or a perfect gets higher. It also has a link and a saved charter as they were released, and a
  puzzle that needs nine tenths of the limit of work.
- After each event, every page test checks four `tested claim`s. The layout doesn't change during a ride, is
  otherwise the one that's saved, and always belongs to the leg that's open. Once the train has left, the saved
  best is at least as good as its ride.
- Tests check that a ride earns the same by every way of leaving it, and that its stars don't show early. They
  check that two tabs show the same car, and that neither can undo the other's move.

**Charters**

- Tests check that a design that lacks nothing can be made, that a charter that's added can be read, that the
  list is in order, and that a link with one character changed is refused.
- The workshop, the list, Stop, Share, Remove and opening a link are tried by mouse, touch and keys, and in
  several tabs. test/download.py refuses the search's download. A refused clipboard was only tried by hand.
- Tests check that Edit asks before it costs stars, that an edit that isn't saved changes nothing, and what other
  tabs do, including ones that edit or remove at the same time.
- racing.tests opens a link as another tab opens one too, or makes, edits or removes a charter. It checks, in both
  orders, that no charter is lost and nothing is undone. test/links.py opens links together in Chromium.

**The page**

- clicks.tests draws runs of presses on Undo and Redo at several speeds, by mouse and by finger, and
  test/presses.py makes runs of up to eight that Chromium counts as runs.
- clicks.tests compares a double click with a single one for the other buttons of eight screens, and checks that
  its second half does nothing behind a panel, by mouse and by finger.
- Tests check that a click that no pointer made does what Enter does, and that a tap only turns a case. They check
  which place a case is given, and that one is found when there's room.
- Tests check that each case is drawn going its own distance, and that the verdict names every case that slid or
  was left behind, and no other. On one rough ride for each leg, at four frames a second, none is drawn in a wall
  or over another.
- messages.tests checks that messages keep clear of the game at 1280 by 720, 375 by 667 and 844 by 390.
  sideways.tests fits every leg on a phone that's on its side, in five sizes from 667 by 375 to 932 by 430.
- Tests check that the keys' focus is drawn over the chalk, and is never behind the car in a small window.
- test/contrast.py checks that stars can be counted and buttons read in a light and a dark contrast theme. It
  reads the pixels, with Chromium's own themes and not a real system's.
- Other tests cover dragging, touch, keys, Undo, hints, the chains, saving and a phone's screen, and one plays the
  whole line with the mouse. When the thuds come is tested, but nobody has listened to the sounds.

## What else is checked

The compiler checks, by the claims in app.stet, which functions can change what's saved. Only `journey.depart`
records a ride. Only `office.settle` adds a charter, only `office.revise` saves an edit, and only that and
`office.ask_to_remove` take a charter away. Only Remove and a new puzzle call `saved.forget`, which drops a packing
and a best.

As it runs, the page panics if a plan draws a case in the wrong shape, if a chain or an outline that it's drawing
has a gap, if a case is in two parts, if it tries to save a layout for the wrong leg, if the search offers a
layout that doesn't score, or if a charter that it's renaming can't be read back. Indexes and sums that weren't
proved safe are checked too.

## The code

It's all in site/src, with each file's tests and styles beside it. These commands check it, and need Python 3
and Chromium.

    stet prove --thorough && stet test --thorough --scripts
    slow/links.sh       # opens links together 80 times, which the line above does 8 times

| Part | Files |
|-|-|
| The rules | grid, luggage, geometry, layout, bracing, sliding, ride |
| The puzzles | leg, route. To add one, draw its plan in route.stet, and route.tests says if it can be beaten. Once it has been released, list it in released.tests, which then guards its stars |
| Charters | design, puzzle, link, charter, and solver, which runs as Wasm in a worker |
| Other plain functions | placing, logbook, timetable, track, trail, outline, cues, words |
| The state | packing, hand, keys, clicks, journey, office. Before you add a button, read the top of clicks.stet |
| The browser's storage | saved has the packings and the bests, and shelves has the charters |
| The views | app, and the rest |
| The styles | site/style.css names the shared colors, and app.css sets out the layouts for each size of window |
| What tests share | helpers/ has the steps, the fixtures and the exhaustive search, and no tests |

The page uses Stet's look, icons, dialog, menus, toasts, tooltips, shortcuts and extra/undo. It leaves
extra/sortable, which orders a list and can't drop a shape on a grid. It also leaves widgets/tabs for
the map of the line, since an arrow key there would switch legs at once, ending a ride and clearing Undo.
The charters are a list with one fixed order and no columns, so it leaves extra/data_table. The workshop
leaves combobox's MultiSelect, since cases are chosen by their shapes and not by typing their names, and
widgets/list_keys, which goes along one axis where the floor has two.
