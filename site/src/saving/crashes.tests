// What was saved comes back after a crash. The scripts in test/ kill a real browser.
import test_tabs { BrowserTab, TabStorageArea, role }
import ../choice { dwarf }
import ../helpers {
  finish_by_keys, follow_hints, givens, open_page, read_logbook, settle, store_marks, store_save,
  stored_progress, wedge,
}
import ../setter { set_puzzle }

with test_tabs

const lasting_areas = [TabStorageArea.local, :unsent]

fn texts_in(tab: BrowserTab) -> Map<(TabStorageArea, Text), Text?> {
  var texts = Map<(TabStorageArea, Text), Text?>()
  for area in lasting_areas {
    for key in tab.stored_keys(area) { texts[(area, key)] = tab.stored(area, key) }
  }

  texts
}

// Takes storage's texts back to what had reached the disk. Stet doesn't notice, so it's no help.
fn crash_to(tab: BrowserTab, on_disk: Map<(TabStorageArea, Text), Text?>, is_full: Bool) {
  tab.set_storage_full(false)
  for (area, key), _ in texts_in(tab) { tab.store(area, key, none, is_heard: false) }
  for (area, key), text in on_disk { tab.store(area, key, text, is_heard: false) }
  tab.set_storage_full(is_full)
  tab.reload()
  settle()
}

// What had reached the disk when the browser crashed.
type SaveOnDisk = damaged | nothing | older | current

test "whatever a crash leaves in storage, and however full, all that was saved comes back" {
  set_time_limit(5m)
  tab = open_page()
  match each(SaveOnDisk.all) {
    :damaged => store_save(tab, "\{")
    :nothing => {}
    :older => store_marks(tab, :older, dwarf(1), "#" + givens[1..])
    :current => tab.click(wedge(0))
  }

  on_disk = texts_in(tab)
  tab.click(wedge(9))
  tab.click("Next shell")
  follow_hints(tab, 1)
  finish_by_keys(tab, 2)
  kept = read_logbook(tab)
  expect kept.has("Shell 2 Solved with 1 hint") and kept[0] == "Red dwarf: 1 solved, 1 begun"

  // Saves that fail, and more crashes, don't cost what's waiting to come back.
  for is_full in [false, true, true] {
    crash_to(tab, on_disk, is_full)
    expect read_logbook(tab) == kept and tab.count(role(:alert)) == Int(is_full)
    if is_full { tab.click("Start over") }
  }

  tab.set_storage_full(false)
  tab.click("Undo")
  expect tab.count(role(:alert)) == 0
  expect stored_progress(tab).marks(dwarf(2)) == set_puzzle(:dwarf, 2).puzzle.solution
  tab.reload()
  expect read_logbook(tab) == kept
}
