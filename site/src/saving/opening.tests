// Opening a shell brings back its marks, and writes none.
import test_tabs { BrowserTab, css }
import ../choice { dwarf }
import ../helpers {
  dwarfs, finish_by_keys, givens, notices, open_page, read_logbook, settle, store_marks, store_save,
  stored_save, verdict, wedge,
}

with test_tabs

test "marks outlast a reload, and a look at another puzzle" {
  tab = open_page()
  tab.right_click(wedge(0))
  tab.reload()
  expect tab.name_of(wedge(0)) == "Panel 1, open"
  tab.click("Next shell")
  expect tab.is_disabled("Start over") and tab.is_disabled("Undo")
  tab.click("Previous shell")
  expect tab.name_of(wedge(0)) == "Panel 1, open"
}

type Opening = page | reload | tab | next_shell | star | logbook_row | typed_number | unfit_link

fn open_by(tab: BrowserTab, opening: Opening) {
  match opening {
    :page => tab.visit("/?star=dwarf&shell=7")
    :reload => tab.reload()
    :tab => open_page("/?star=sun&shell=2").close()
    :next_shell => tab.click("Next shell")
    :star => tab.click("Yellow sun")
    :logbook_row => {
      tab.click("Logbook")
      tab.press_in(
        if tab.count(css(".shell-row")) > 0 { css(".shell-row") } else { "Close" },
        "enter",
      )
    }
    :typed_number => {
      tab.click("Logbook")
      tab.type("Go to shell", "9")
      tab.press_in("Go to shell", "enter")
    }
    :unfit_link => tab.visit("/?star=dwarf&shell=3&marks=s")
  }

  settle()
}

type Save = nothing | older | current

// A busy tab reads the save as it was when it got busy, so whatever it wrote could erase a move.
// Any write to this area counts, since Stet then copies all of it for the next crash.
test "no way of opening a shell writes where the marks are saved" {
  set_time_limit(4m)
  tab = open_page()
  match each(Save.nothing, :older, :current) {
    :nothing => {}
    :older => store_marks(tab, :older, dwarf(1), "o" + givens[1..])
    :current => tab.click(wedge(0))
  }

  (keys, save) = (tab.stored_keys(:unsent), stored_save(tab))
  for opening in Opening.all {
    open_by(tab, opening)
    expect (opening, stored_save(tab)) == (opening, save)
    expect tab.stored_keys(:unsent) == keys
  }
}

// A real browser stored this, after red dwarf 1 was finished with no hint, two hints were followed
// on red dwarf 2, and yellow sun 2 was opened.
const sample_save = `{"last_star":"dwarf","numbers":{},"shells":{`
  + `"dwarf-1":"o##oo#oooooo##o##o##o####o##o#o#o#o#oooo##",`
  + `"dwarf-2":".o.o.oo.##o..oo.o#....o.......ooo#..#...#o"},"entries":{`
  + `"dwarf-1":{"givens":"........o...#..#....o.#...#.o#.#o.o...o.#.",`
  + `"is_solved":true,"hints":0,"is_linked":false},`
  + `"dwarf-2":{"givens":".o.o.oo.#.o..oo.o#....o.......oo.#..#...#o",`
  + `"is_solved":false,"hints":2,"is_linked":false}},`
  + `"moves":{"dwarf-1":44,"dwarf-2":2},"counts_moves":true}`

const sample_keys: [(Str, Str)] = [
  ("last-star", "sun"), ("last-shell/dwarf", "2"), ("last-shell/sun", "2"), ("spare-number", "41"),
]

test "a sample of all that's stored opens with its last shells, marks, solves and hints" {
  set_time_limit(3m)
  tab = open_page()
  store_save(tab, sample_save, is_heard: false)
  for (key, text) in sample_keys { tab.store(:local, key, text) }
  tab.visit("/")
  settle()
  expect tab.address() == "/?star=sun&shell=2" and notices(tab).is_empty()
  expect read_logbook(tab)
    == dwarfs("1 solved, 1 begun", ["Shell 2 23 panels left", "Shell 1 Solved without hints"])
  tab.click("Red dwarf")
  expect tab.address() == "/?star=dwarf&shell=2"
  finish_by_keys(tab, 2)
  expect verdict(tab) == "Solved with 2 hints"
}
