# Reviews

## 2027-01-08, of 413fa1d

I read the code, and drove the built site in Chromium by mouse, touch and keys, in windows from 320 by 568
to 1920 by 1080. Jazz Night is the charter in TICKET.md.

These came out right:

- The perfects of 200 random charters, against a separate search that tries every layout, and the stars and
  resting places of 120 random rides, against a separate model. The slowest of 250 large designs took 5 seconds.
- The ticket's cases 1 to 3, editing a puzzle and editing it back, and keys that are pressed behind the workshop.
- Editing while another tab is riding, frozen or away, while offline, with storage full, and as a link arrives.
- Names with markup, emoji or right-to-left text, a link cut at every length, and a list of 1,000 charters.

### Bugs

**1. A double click on Stop saves the edit, which can cost the charter its packing.**

- Input: have Jazz Night packed, but never ridden. Edit it to 9 by 6, so that the carpetbag must travel and the
  spares are the hatbox, valise, satchel, hamper, banjo case and boot box. That search takes over a second. Press
  Save changes, and then double-click Stop. My clicks were 120 ms apart, and a double tap does the same.
- Right answer: the search stops, and Jazz Night is as it was, as after a single click. The ticket says that Stop
  "leaves the charter as it was, and my edit in the workshop", and README.md that it saves nothing.
- What it did: it went on showing "Working out its perfect…", and then saved the edit without a question. Jazz
  Night opened as the 9 by 6 puzzle with an empty car. Its old puzzle and packing were gone from storage, and Undo
  was off. If the charter has stars, the question comes up instead. After Make charter, the charter is made.

**2. A double click on a charter in the list turns one of its cases, and that's saved.**

- Input: have only the saxophone case aboard Jazz Night, at column 1, row 1, turned 90°. At 1280 by 720, open
  Charters and double-click the name "Jazz Night". A double tap on its row at 375 by 667 does the same.
- Right answer: it opens packed as it was left, as after a single click. The player never touched a case, and
  README.md says that the browser remembers each packing.
- What it did: it opened with the saxophone case turned 180°, and it was still so after a reload. It takes a case
  that lies behind the spot that was pressed. No stars are lost.

### For the owner to decide

I saw each of these. They're deliberate or could be, but could hurt a player.

- A click on the dim margin around the workshop drops an edit without a question. Copy replaces a design that
  hasn't been made, also without one.
- A packing that was never ridden is gone for good after Clear and a reload.
- If the saved list of charters is cut short, every charter disappears without a word. Opening a charter's link
  brings it back with its stars, but a player may have kept none.
- If two tabs are editing a charter and one renames it, Save changes in the other puts the old name back, though
  nothing was changed there.
- If another tab changes a charter's puzzle while Remove is asking, accepting removes nothing and says nothing.
- A name of three spaces is refused, but one of only U+200B or U+3164, which can't be seen, is saved.
