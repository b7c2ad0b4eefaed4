// An older build's save is carried on, even if one of its tabs is still open.
import test_tabs { open_blank_tab }
import ../choice { dwarf }
import ../helpers {
  dwarfs, finish_by_keys, givens, open_older_save, open_page, read_logbook, settle, store_save,
  stored_progress, stored_save, wedge,
}
import ../progress { older_save }
import ../rules/marks { spell }
import ../setter { set_puzzle }

with test_tabs

test "an older build's save is carried on, and is left as it was in case of a rollback" {
  set_time_limit(2m)
  older = `{"last_star":"sun","numbers":{"sun":12},"shells":{"dwarf-1":"o` + givens[1..] + `"}}`
  tab = open_blank_tab()
  tab.set_frame_rate(10)
  tab.store(:local, "sun-shell", older)
  tab.visit("/")
  expect tab.address() == "/?star=sun&shell=12"
  tab.click("Next shell")
  tab.reload()
  tab.click("Red dwarf")
  expect tab.name_of(wedge(0)) == "Panel 1, open"
  tab.right_click(wedge(0))
  tab.reload()
  expect tab.name_of(wedge(0)) == "Panel 1, solid"
  expect tab.stored(:local, "sun-shell") == older
}

test "checking an older save writes nothing, and what it found is saved with the next move" {
  set_time_limit(2m)
  save = `{"numbers":{"dwarf":1},"shells":{"dwarf-2":"#o.o.oo.#.o..oo.o#....o.......oo.#..#...#o"}}`
  tab = open_older_save(save)
  settle()
  expect stored_save(tab) == save
  tab.click(wedge(9))
  saved = stored_progress(tab)
  expect saved.standing(dwarf(2)) == :begun(24)
}

test "an older build's tab erases no solve, and a shell that it marks loses its count of hints" {
  set_time_limit(3m)
  tab = open_page()
  finish_by_keys(tab)
  tab.click("Next shell")
  tab.press("h")

  // That tab starts the first shell over and finishes the second, while this one is open or closed.
  second = spell(set_puzzle(:dwarf, 2).puzzle.solution)
  theirs = older_save([("dwarf-1", givens), ("dwarf-2", second)])
  is_open = each(true, false)
  tab.store(:unsent, "sun-shell.replaced", stored_save(tab), is_heard: is_open)
  store_save(tab, theirs, is_heard: is_open)
  if not is_open { tab.reload() }
  settle()
  expected = dwarfs("2 solved, 0 begun", ["Shell 1 Solved without hints", "Shell 2 Solved"])
  expect read_logbook(tab) == expected

  tab.click("Start over")
  tab.reload()
  expect read_logbook(tab) == expected
}
