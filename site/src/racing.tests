// Tabs that save at the same moment. A browser has no lock on its storage, so neither sees what the
// other writes, and of two writes to one key the later stands.
import test_tabs { BrowserTab, open_blank_tab }
import ./design { Design }
import ./helpers/charter_steps {
  edit_charter, everything_saved, follow, listing, make_charter, open_with_old_charters,
  remove_charter, station,
}
import ./helpers/fixtures { address_of, jazz_duet, jazz_night, jazz_packing, nook, pantry }

with test_tabs

type Stored = List<(Text, Text?)>

type Deed = follow(Design) | make(Design) | rename(Text) | widen(Text) | remove(row: Int)

fn perform(tab: BrowserTab, deed: Deed) {
  match deed {
    :follow(design) => follow(tab, address_of(design))
    :make(design) => make_charter(tab, design)
    :rename(name) => edit_charter(tab, name, "Renamed", columns: 4)
    :widen(name) => edit_charter(tab, name, "Wider", columns: 5)
    :remove(row) => remove_charter(tab, row)
  }
}

fn write(tab: BrowserTab, writes: Stored) {
  for (key, text) in writes { tab.store(:local, key, text) }
}

fn open_from(stored: Stored, browser: Str) -> BrowserTab {
  tab = open_blank_tab(browser: browser)
  write(tab, stored)
  tab.visit("/")
  tab
}

// Does two deeds in tabs that can't see each other, and then gives each the other's writes.
fn race(stored: Stored, early: Deed, late: Deed, browser: Str) -> List<BrowserTab> {
  tabs = [open_from(stored, "early {browser}"), open_from(stored, "late {browser}")]
  var writes = Stored()
  for (tab, deed) in [(tabs[0], early), (tabs[1], late)] {
    perform(tab, deed)
    writes += everything_saved(tab).filter(it => not stored.has(it))
    writes += stored.filter(it => tab.stored(:local, it.0) is none).map(it => (it.0, none))
  }

  for tab in tabs { write(tab, writes) }
  tabs
}

// The first two were saved by an earlier version, and the last by this one.
fn three_charters() -> Stored {
  tab = open_with_old_charters([jazz_night, nook], ridden: jazz_packing)
  perform(tab, :follow(jazz_duet))
  everything_saved(tab)
}

const cranny = Design { ..nook, name: "Cranny", width: 3 }

// Each deed, and the charters that it leaves, apart from Pantry.
const deeds: List<(Deed, List<Text>)> = [
  (:follow(pantry), ["Jazz Night", "Nook", "Jazz Duet"]),
  (:follow(cranny), ["Jazz Night", "Nook", "Jazz Duet", "Cranny"]),
  (:make(cranny), ["Jazz Night", "Nook", "Jazz Duet", "Cranny"]),
  (:rename("Nook"), ["Jazz Night", "Renamed", "Jazz Duet"]),
  (:rename("Jazz Duet"), ["Jazz Night", "Nook", "Renamed"]),
  (:widen("Nook"), ["Jazz Night", "Wider", "Jazz Duet"]),
  (:widen("Jazz Duet"), ["Jazz Night", "Nook", "Wider"]),
  (:remove(2), ["Jazz Night", "Jazz Duet"]),
  (:remove(3), ["Jazz Night", "Nook"]),
]

test "whatever another tab does as a link opens, both take effect, and nothing else changes" {
  set_time_limit(120s)
  (deed, names) = deeds[each(0..deeds.size)]
  stored = three_charters()
  (linked, other) = if each(true, false) {
    tabs = race(stored, :follow(pantry), deed, "link")
    (tabs[0], tabs[1])
  } else {
    tabs = race(stored, deed, :follow(pantry), "link")
    (tabs[1], tabs[0])
  }

  expect station(linked) == "Pantry"
  rows = listing(linked)
  expect rows.filter(row => row.0 != "Pantry")
    == names.map(name => (name, if name == "Jazz Night" { 3 } else { 0 }))
  expect rows.size == names.size + 1
  other.reload()
  expect listing(other) == rows
}

test "a charter that arrived in two tabs at once is still one to rename, change or remove" {
  set_time_limit(120s)
  (deed, names) = each(
    (Deed.rename("Nook"), List<Text>() + ["Renamed"]),
    (Deed.widen("Nook"), List<Text>() + ["Wider"]),
    (Deed.remove(1), List<Text>()),
  )

  tab = race([], :follow(nook), :follow(nook), "twin")[0]
  perform(tab, deed)
  tab.reload()
  expect listing(tab).map(row => row.0) == names
}
