# Reviews

## 2027-01-08, of 413fa1d

I read the code, and drove the built site in Chromium by mouse, touch and keys, in windows from 320 by 568
to 1920 by 1080. Jazz Night is the charter in TICKET.md.

These came out right:

- The perfects of 200 random charters, against a separate search that tries every layout, and the stars and
  resting places of 120 random rides, against a separate model. The slowest of 250 large designs took 5 seconds.
- The ticket's cases 1 to 3, editing a puzzle and editing it back, and keys that are pressed behind the workshop.
- Editing while another tab is riding, frozen or away, while offline, with storage full, and as a link arrives.
- Names with markup, emoji or right-to-left text, a link cut at every length, and a list of 1,000 charters.

### Bugs

**1. A double click on Stop saves the edit, which can cost the charter its packing.**

- Input: have Jazz Night packed, but never ridden. Edit it to 9 by 6, so that the carpetbag must travel and the
  spares are the hatbox, valise, satchel, hamper, banjo case and boot box. That search takes over a second. Press
  Save changes, and then double-click Stop. My clicks were 120 ms apart, and a double tap does the same.
- Right answer: the search stops, and Jazz Night is as it was, as after a single click. The ticket says that Stop
  "leaves the charter as it was, and my edit in the workshop", and README.md that it saves nothing.
- What it did: it went on showing "Working out its perfect…", and then saved the edit without a question. Jazz
  Night opened as the 9 by 6 puzzle with an empty car. Its old puzzle and packing were gone from storage, and Undo
  was off. If the charter has stars, the question comes up instead. After Make charter, the charter is made.

**2. A double click on a charter in the list turns one of its cases, and that's saved.**

- Input: have only the saxophone case aboard Jazz Night, at column 1, row 1, turned 90°. At 1280 by 720, open
  Charters and double-click the name "Jazz Night". A double tap on its row at 375 by 667 does the same.
- Right answer: it opens packed as it was left, as after a single click. The player never touched a case, and
  README.md says that the browser remembers each packing.
- What it did: it opened with the saxophone case turned 180°, and it was still so after a reload. It takes a case
  that lies behind the spot that was pressed. No stars are lost.

### For the owner to decide

I saw each of these. They're deliberate or could be, but could hurt a player.

- A click on the dim margin around the workshop drops an edit without a question. Copy replaces a design that
  hasn't been made, also without one.
- A packing that was never ridden is gone for good after Clear and a reload.
- If the saved list of charters is cut short, every charter disappears without a word. Opening a charter's link
  brings it back with its stars, but a player may have kept none.
- If two tabs are editing a charter and one renames it, Save changes in the other puts the old name back, though
  nothing was changed there.
- If another tab changes a charter's puzzle while Remove is asking, accepting removes nothing and says nothing.
- A name of three spaces is refused, but one of only U+200B or U+3164, which can't be seen, is saved.

## 2027-01-08, of 05fbe8a

A second review of the same code, which looks where the one above didn't. I drove the released site in Chromium,
and phones were only windows with touch. I didn't retry the two bugs above. Jazz Night and Nook are the charters
in TICKET.md.

These came out right:

- All twelve legs, played to 36 stars from their hints, by mouse and by touch either way up. Every button can be
  reached in 14 windows from 320 by 256 to 2560 by 1440.
- About 4,200 random steps in pairs of tabs, with a second finger, turning the phone and keys during a drag.
  Nothing panicked, no best got worse, and tabs on one leg showed the same car.
- A double click on Remove, Edit, Back, Cancel or Done, and holding Enter on Remove or Save changes.
- Links that are forged or have stray endings, one that arrives while a question is up, and Back and Forward.
- Blocked storage, trying a failed download again, a browser restart, reduced motion, and a name typed by an IME.

### Bugs

**1. Links that open together lose charters, without a word.**

- Input: put the Share links of Jazz Night and Nook on another site's page. In a browser with nothing saved or
  cached, middle-click one, and a second later the other. Have the connection slow, so that both tabs are waiting
  for the game: my server held each file in assets/ for a second, and let it be cached.
- Right answer: each tab is on its charter, and the list has both. README.md says that opening a link "adds and
  opens the charter", and that making or opening one leaves the others alone.
- What it did: in 7 tries of 10, the list had only Jazz Night, even after a reload. Nook's tab was on Little
  Wobbling, with no message, and with the link gone from its address. Opening the link again does add it.
- With three links, half a second apart, one or two were lost in all 10 tries. With no delay at the server, one
  was lost in 3 tries of 10 when they were opened at once, and in none when they were half a second apart.

**2. In high contrast, a ride that fails is shown with three stars, and so are legs that were never played.**

- Input: start Chromium with `--force-high-contrast`, which forces colors as a system's contrast theme does. With
  nothing saved, put only the trombone case aboard Little Wobbling, and depart.
- Right answer: no stars. README.md gives one only if nothing moves.
- What it did: it showed three solid stars over "What a clatter!". Legs 2 to 12 each had three on the map, beside
  a total of 0 / 36, and so did a new charter in the list. What's saved is right. The Sound button was also all
  but invisible.

### For the owner to decide

I saw each of these. They're deliberate or could be, but could hurt a player.

- A message such as "You already have this puzzle" covers Depart at 1280 by 720, and Undo, Clear and Hint as well
  at 375 by 667. It stays for as long as the mouse rests on it, and one about a link stays until it's closed.
- If a link's search can't be downloaded, the page says to try again, but the link has gone from the address. So a
  reload opens the last leg, and the player has to find the link again.
- Be on Jazz Night, visit leg 5 in a second tab, and close that. Then rename Jazz Night and ride it. A reload opens
  leg 5, and not the charter that was just played.
- Holding Escape on "Start “Jazz Night” again?" declines, and then leaves the workshop too, which drops the edit.
- A reload drops a design that hasn't been made, without a question.
- Three stars that were earned 20 seconds before the browser was killed were gone, with their packing. README.md
  warns of this.
