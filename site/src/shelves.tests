import test_tabs { BrowserTab, css, open_tab, wait }
import ./design { Design }
import ./helpers/charter_steps {
  edit_charter, follow, listing, open_with_old_charters, remove_charter, saves, start_editing,
}
import ./helpers/fixtures { address_of, jazz_duet, jazz_night, jazz_packing, nook, pantry }

with test_tabs

const no_room = "Your changes couldn't be saved on this device."

fn names(tab: BrowserTab) -> List<Text> { listing(tab).map(row => row.0) }

test "what an earlier version saved is left as it was, and comes first in the same order" {
  tab = open_with_old_charters([jazz_night, pantry, nook], ridden: jazz_packing)
  (first_shelf, before) = (tab.stored(:local, "charters"), saves(tab))
  follow(tab, address_of(jazz_duet))
  tab.reload()
  expect listing(tab) == [("Jazz Night", 3), ("Pantry", 0), ("Nook", 0), ("Jazz Duet", 0)]
  expect tab.stored(:local, "charters") == first_shelf
    and saves(tab).packings_and_bests() == before.packings_and_bests()
}

test "charters from several tabs stay oldest first, past the ninth and after one is removed" {
  set_time_limit(120s)
  tabs = [open_tab("/"), open_tab("/")]
  designs = List.filled_by(12, i => {
    Design { ..nook, name: "No. {i}", width: 3 + i % 4, height: 3 + i / 4 }
  })

  for i, design in designs { follow(tabs[i % 2], address_of(design)) }
  remove_charter(tabs[0], 1)
  follow(tabs[1], address_of(designs[0]))
  for tab in tabs {
    expect names(tab) == (designs[1..] + designs[..1]).map(it => it.name)
  }
}

test "a shelf that can't be read costs no other, and stays in storage" {
  tab = open_with_old_charters([jazz_night])
  key = each("charters/0000000001-a", "charters/9223372036854775807-a", "charters/")
  tab.store(:local, key, "[oops")
  follow(tab, address_of(nook))
  tab.reload()
  expect names(tab) == ["Jazz Night", "Nook"] and tab.stored(:local, key) == "[oops"
}

test "a charter that was brought back by its link keeps its old place, through an edit too" {
  tab = open_with_old_charters([nook, jazz_night])
  tab.store(:local, "charters", (saves(tab).charters else "").replace(`"name":"Nook"`, `"name":7`))
  follow(tab, address_of(nook))
  expect names(tab) == ["Nook", "Jazz Night"]
  edit_charter(tab, "Nook", "Cranny", columns: each(3, 4))
  tab.reload()
  expect names(tab) == ["Cranny", "Jazz Night"]
}

test "a charter that the browser refused is said not to be saved, and is once there's room" {
  tab = open_with_old_charters([nook, jazz_night])
  tab.set_storage_full(true)
  start_editing(tab, "Nook")
  tab.type("Name", "Cranny")
  expect not tab.is_visible(no_room)
  tab.click("Save changes")
  wait(1m)
  expect tab.is_visible(no_room) and names(tab) == ["Cranny", "Jazz Night"]

  tab.set_storage_full(false)
  follow(tab, address_of(pantry))
  expect not tab.is_visible(no_room)
  tab.reload()
  expect names(tab) == ["Cranny", "Jazz Night", "Pantry"]
}

test "a leg, a packing, a best or the sound that isn't saved gets one warning, until dismissed" {
  tab = open_with_old_charters([jazz_night], packed: jazz_packing)
  tab.set_storage_full(true)
  tab.press_in(each("Teeter Cross, 0 stars", "Clear", "Depart", "Sound"), "enter")
  expect tab.texts(css(".toast > span, #notices")) == [no_room]
  tab.press_in(css(".toast button", text: "Dismiss"), "enter")
  expect not tab.is_visible(no_room)
}
