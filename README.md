# Luggage Around the Bend

This is a puzzle about packing a train's luggage car. The train brakes, speeds up and swings both ways, and any
case that isn't braced slides across the floor. You wedge the cases so that none can move, and try to leave as
much floor bare as you can. The line has twelve puzzles, which are called legs. You can also make legs of your
own, called charters, and send them to friends.

The game is a page of HTML and SVG. It's written in Stet, whose pages are experimental, and it has only been
tried in Chromium.

## Start it, and win the first leg

Run this in the project's folder, and open the address that it prints.

    stet run --watch

The game opens on Little Wobbling, with an empty car and a rack of four cases. The trombone case has a red tag,
so it must travel. The others are spares to brace it with.

1. Click the trombone case twice. Each click gives it a quarter turn.
2. Drag it into the top left corner of the floor, onto the squares marked T below.
3. Click the boot box once, and drag it onto the squares marked B.
4. Press **Depart**, and watch the ride or press **Skip ahead**.

```
T T T B
T . B B
. . B .
```

Whichever way the train throws them, each case is stopped by a wall, or by the other case and then a wall. You
earn three stars, and the verdict says:

    Perfectly packed!
    2 cases stayed put, with 4 squares of bare floor. Nobody could leave more.

Press **Next leg** to go on, or choose any leg from the map at the top.

## What you can rely on

The heart of the puzzle is proved, for any floor and layout. Cases never overlap, exactly those that aren't
braced slide, and a layout scores exactly when the passenger's cases are aboard and nothing moves. It's also
proved that no ride makes your best worse, that saving one leg touches no other, and that a link is read back
as the puzzle that was shared.

It's only tested that no layout beats a leg's or a charter's "perfect". The page itself is only tested too: what
it draws, what clicks and keys do, and how it uses the browser's storage. The full lists are under
[What's proved](#whats-proved) and [What's only tested](#whats-only-tested).

## The rules of the puzzle

- A case stays still only if a chain of contacts leads from it to a wall, in the direction that it's
  thrown. Cupboards and pillars are walls. There's no friction, so touching side by side holds nothing.
- Every other case slides by whole squares, without turning, until it's held. Each of a ride's four lurches
  finds the cases where the last one left them. Afterward your own layout is put back.
- A layout scores if the passenger's cases are all aboard and nothing moves, and that earns a star.
- A leg's perfect is the most bare floor that a scoring layout can leave, with the fewest cases that leave that
  much bare. Coming within one square of that floor earns two stars, and matching both numbers earns three.
  Fewer cases may score and yet cover more floor. Take Jazz Night, a charter of 4 columns by 3 rows where the
  saxophone case must travel, and the hatbox, the valise and the sextant case are spare. Two cases can score
  there, with 2 squares bare, but its perfect has three, with 4 bare.
- Your best on a leg is the ride with the most bare floor. Fewer cases break a tie, and in a dead heat the
  earlier ride stands.

## What must always hold

- A perfect can be reached, and no layout beats it, whatever a link says.
- No ride makes a best worse.
- Nothing that's saved for one leg or charter changes another's stars or packing. That includes making, opening,
  playing, editing and removing a charter.
- An update loses nothing. What an earlier version saved is still there, with the charters in the same order.
  A layout that earned stars earns as many, and a link goes on working.
- A link gives exactly the puzzle that was shared, or none. Opening it never costs another charter, whatever
  other tabs are doing.
- A new name alone never costs a charter its packing or its stars.
- An edit that isn't saved changes nothing.
- Each press on Undo or Redo is one move, while there are moves left. So a run of presses leaves the same
  packing, on the floor and saved, whether it's quick or slow.
- A double click on any other button, or on a charter's row, saves nothing that a single click wouldn't.

## The finer rules

### Controls

- You drag cases between the rack and the floor, and each click or tap on one turns it. The **?** button lists
  the keys.
- Choosing a lurch shows who blocks whom. **Hint** chalks a perfect layout on the floor, a case at a time, and
  costs nothing. **Restore** brings back your best layout. Both it and **Clear** can be undone.
- A click that no pointer made, as from a screen reader or a voice, does what Enter does. It loads a case
  from the rack, and moves one on the floor to its next place.
- When a click or a tap closes a panel, such as a list, a question or the verdict, or scrolls the page, or presses
  Stop, that spot takes no presses for half a second. So the second half of a double click does nothing to what
  was behind it, even to Undo or Redo.
- Sound ignores the second half of a double click, but counts a third click and every key. A run of clicks on
  Depart doesn't skip the ride.

### Saving

- The browser remembers each leg's packing and best. Tabs that are on the same leg pack the same car, and a move
  in one clears the others' Undo.
- A ride counts once the train has left, and earns the same however it ends: by arriving, Skip ahead,
  Escape, another leg, a reload or closing the tab. The tab that's riding shows the new stars and best
  only once the ride has arrived or been left, and other tabs show them at once. A packing that never
  departed earns nothing.
- A packing or a best that can't be read starts afresh. Saving on other legs leaves it in storage, along with
  any for a station that this version doesn't know, so a version that can read them gets them back. If the
  whole text can't be read, the game starts afresh.
- A charter that can't be read is left out of the list, and stays in storage too. Making its puzzle
  again, or opening its link, brings it back with its packing and stars.

### Charters

**Charters** lists yours, oldest first, and leads to the workshop, where they're designed.

- A design has a floor of 3 to 9 columns by 3 to 6 rows, with any squares as walls, and a rack of 1 to 7
  different cases, of which at least one must travel. It starts from an empty car, or from a copy of
  any leg or charter. A charter's rack is always in the game's own order, with those that must travel first.
  A wall that a smaller floor leaves out comes back if the floor grows again.
- Its name has 1 to 30 characters, after trimming. A character is what a reader takes for one, such as a
  letter with its accents, or a whole emoji. A name of over 1,920 bytes counts as too long, so that a link
  can't fill the browser's storage with accents.
- **Make charter** works out the perfect, and opens the charter with an empty car. The search never
  guesses. Stop, a puzzle that nothing can hold and one that's too hard to check all make no charter,
  and leave the design in the workshop. Changing the design or leaving the workshop stops the search too.
- The search gives up after 10,000,000 tries, each of which puts one case down. That limit is the same on every
  machine, and took 4 seconds where it was measured. The hardest of the twelve legs takes 102,074 tries. The designs
  that were found to pass it have seven cases, mostly small, on an open floor of 9 by 6.
- A charter plays by all of a leg's rules. Its stars stay out of the line's total, and it has no Next leg.
- Two charters are the same puzzle when their floors, their racks and the cases that must travel are the
  same. Making or opening one that you have opens yours, and says so. Names tell nothing apart, and a copy
  of a leg has stars of its own.
- **Edit** opens the workshop on a charter's design. **Save changes** has Make charter's limits, refusals and
  Stop, and opens the charter, which keeps its place in the list. The twelve legs can't be edited.
  - If the puzzle is the same, there's no search, and only the name changes. Any other tab that's on
    it shows the new name, and keeps its ride, its hints and its Undo.
  - Otherwise its perfect is worked out afresh, and it starts again with an empty car and no stars. If it has
    stars to lose once the search has succeeded, the page asks first. Any other tab that was on it goes to the
    first leg.
  - It's refused if another of your charters has the new puzzle, even one that can't be read, or if another tab
    has meanwhile removed the charter or changed its puzzle. If two tabs name it, the later name stands.
  - Stop, a refusal or declining leaves the edit in the workshop, and leaving the workshop drops it. Start from
    replaces the edit's design, and it's still an edit. A design that you hadn't yet made is kept apart, and
    Workshop leads back to it.
- **Remove** asks first, and then drops the charter, its packing and its best. Any tab that's on it goes to
  the first leg. A tab that's sent there, by Remove or by an edit, doesn't change which leg a reload opens.
- **Share** shows a link and copies it. The link holds the puzzle and its name as they are then, and nothing
  else, so no later edit changes it. Opening it works out the perfect afresh, and adds and opens the charter,
  once. After a link that isn't whole, Stop or a refusal, nothing is saved, and you're on the leg that you
  were last on. Links that open together are all added, and every tab lists them in the same order.

### The screen

- Messages keep clear of the floor, the verdict, Depart and the buttons beside it. They're above those buttons in a
  wide window, and above the car on a phone, where several cover the header. Over a dialog they're at the top. The
  newest comes first, and if there are too many for their room, they scroll.
- On a phone that's on its side, the car stays on the left, and the rack and Depart are beside it, all in
  view without scrolling. The passenger's ticket and the lurches are below Depart.
- In a contrast theme, stars that are earned are solid and the rest are hollow.

## Limits

- Undo doesn't outlast a reload or a change of leg. So a packing that Clear or Restore replaced is then
  gone, unless it's the leg's best.
- A browser that's killed may lose its last minute of saves.
- All the packings share one storage key, and all the bests another. Each new charter has a key of its own, but
  early versions of the game kept every charter under one, and any that they made are still there. If two tabs
  change a shared key within a few milliseconds, one change may be lost. Opening a link changes none of them.
- Those early versions list only the charters under that one key, and leave the others in storage.
- On a phone that has been scrolled down, a message may lie over the car.
- At 320 by 568 and 568 by 320, a move may shift the toolbar by 15 pixels, as "must travel" wraps on the rack. So a
  run of presses on the edge of Undo or Redo may slip off the button.
- A design that hasn't been made, or an edit that hasn't been saved, doesn't outlast a reload.
- If the browser has no room for an edit, the page says so, and it may last only until a reload. The charter is
  then back as it was stored, with its packing and stars.
- A charter's perfect layout is saved with it. Each time that it's read, it's checked to score, but isn't
  searched for again. So someone who edits their own storage can give themselves an easier perfect.
- The search is downloaded when it's first needed. If it can't be, the page says so, and makes no
  charter and saves no new puzzle. You can try again without a reload.
- A link that has lost everything after its `#` is just the game's address, and opens it without a word.
- No real screen reader has been tried.

## What's proved

These hold for any floor and layout. A ride is proved to end, but no proof says anything about a call that panics.

- **Packing** (layout, placing). No case is in a wall, on another or aboard twice. A case can be put down exactly
  where it has room, and moving one changes no other. A place that's found for a case that's dropped, loaded,
  turned or nudged has room. The bare floor is every open square that's under no case.
- **Riding** (bracing, sliding, ride). The four lurches come in order, each from where the last left off. Each moves
  exactly the cases that have no chain of contacts to a wall. They go straight, never through a wall or each other,
  and all end up held. A case is blamed exactly when a lurch found it loose, or it must travel and isn't aboard.
- **Scoring** (ride, leg). A layout scores exactly when every required case is aboard and every case is held all
  four ways. Stars follow the rule above, so long as no layout bares more than the perfect, and a better score
  never earns fewer.
- **Saves** (logbook). Whatever is in storage, a leg's packing and best are on its own floor, with only its own
  cases. A layout is read back as it was saved, and an entry that can't be read gives an empty car. A ride replaces
  the best exactly when it scores better. A move is saved exactly when the saved packing is the one that it was
  made on. Saving or dropping one leg's entry touches no other.
- **Charters** (design, puzzle, charter). A design's puzzle has just its floor, walls and cases. Two charters share
  saves exactly when those are the same, and none shares with a leg of the line. Within one list, adding or editing
  a charter touches no other, and a refusal changes nothing. Renaming changes only the name, on which no packing or
  star depends, and a new puzzle takes the old one's place. Gathering several lists loses no puzzle, and makes up
  no entry.
- **Perfects** (charter). A charter's perfect can be reached, because that's checked each time that it's read.
- **Links** (link). What's written after the `#` is read back as the same puzzle and name. Nothing is accepted but
  what would be written for a puzzle and name within the limits, and a link that's cut short is refused.

## What's only tested

- **The proofs take some things as given.** These are the cases' shapes and turns, which way each lurch throws,
  and each leg's station, floor, rack and perfect.
- **Perfects are checked by searching.** An exhaustive search checks each of the twelve legs, and is itself compared
  with riding every layout of the first two. The charters' own search is compared with that one on 300 designs, and
  with riding every layout of 400 small ones. Running out of work never changes its answer.
- **Sliding is also compared with a model** that knows nothing of chains, in case the claims misread the brief.
- **Updates are checked against released.tests.** It lists the legs, the cases, a link and a saved charter as they
  were released, and fails on a change that would cost a player stars or break a link.
- **Several steps around the proved rules aren't proved.** They include splitting the saved text into entries,
  choosing which storage key to write and which of a puzzle's entries to show, and the list's order. They also
  include copying a charter's design, turning its walls into a car, reading back a new charter, treating a new name
  as a renaming, and starting a new puzzle afresh. Only tests show that a case is given a place when there's room,
  and that a link with one character changed is refused.
- **No proof covers the page.** Tests play it by mouse, touch and keys, in several tabs at once, and in windows
  down to a small phone's. They check what it draws, says and saves, including that an edit that isn't saved changes
  nothing. After each event, four `tested claim`s check that the car, the ride and the saves agree.
- **The scripts in test/ drive a real Chromium.** They make long runs of clicks, open links together, refuse the
  search's download, and read the pixels in Chromium's own contrast themes.

A refused clipboard was only tried by hand, and nobody has listened to the sounds.

The compiler checks which functions can record a ride, change a charter or drop a leg's saves, by the claims in
app.stet. As it runs, the page checks each index and sum that wasn't proved safe. It also panics on signs of a bug,
such as a layout saved for the wrong leg, or a search whose answer doesn't score.

## The code

It's all in site/src, with each file's tests and styles beside it. These commands check it, and need Python 3
and Chromium.

    stet prove --thorough && stet test --thorough --scripts
    slow/links.sh       # opens links together 80 times, which the line above does 8 times

| Part | Files |
|-|-|
| The rules | grid, luggage, geometry, layout, bracing, sliding, ride |
| The puzzles | leg, route. To add one, draw its plan in route.stet, and route.tests says if it can be beaten. Once it has been released, list it in released.tests, which then guards its stars |
| Charters | design, puzzle, link, charter, and solver, which runs as Wasm in a worker |
| Other plain functions | placing, logbook, timetable, track, trail, outline, cues, words |
| The state | packing, hand, keys, clicks, journey, office. Before you add a button, read the top of clicks.stet |
| The browser's storage | saved has the packings and the bests, and shelves has the charters |
| The views | app, and the rest |
| The styles | site/style.css names the shared colors, and app.css sets out the layouts for each size of window |
| What tests share | helpers/ has the steps, the fixtures and the exhaustive search, and no tests |

The page uses Stet's look, icons, dialog, menus, toasts, tooltips, shortcuts and extra/undo. It leaves
extra/sortable, which orders a list and can't drop a shape on a grid. It also leaves widgets/tabs for
the map of the line, since an arrow key there would switch legs at once, ending a ride and clearing Undo.
The charters are a list with one fixed order and no columns, so it leaves extra/data_table. The workshop
leaves combobox's MultiSelect, since cases are chosen by their shapes and not by typing their names, and
widgets/list_keys, which goes along one axis where the floor has two.
