// Marks that there's no room for stay in their tab, and are saved once there is.
import random
import test_tabs { css, role }
import ../choice { Number, dwarf }
import ../helpers {
  follow_hints, givens, open_page, panel_named, status, store_marks, store_save, stored_marks,
  stored_progress, wedge,
}
import ../rules/game { Game }
import ../rules/marks { Mark, spell }
import ../setter { set_puzzle }

with test_tabs

test "the game goes on when nothing can be saved" {
  tab = open_page()
  tab.set_storage_full(true)
  tab.click(wedge(0))
  tab.click(wedge(0))
  expect tab.name_of(wedge(0)) == "Panel 1, open"
}

test "marks that couldn't be saved are kept in the tab, and saved once there's room" {
  set_time_limit(2m)
  tab = open_page()
  tab.click(wedge(0))
  tab.set_storage_full(true)
  tab.click(wedge(0))
  tab.click(wedge(9))
  tab.click("Next shell")
  tab.click("Previous shell")
  tab.set_storage_full(false)
  tab.click(wedge(9))
  expect stored_marks(tab) == "o" + givens[1..9] + "o" + givens[10..]
}

test "a tab whose save failed saves again, though another tab has saved meanwhile" {
  set_time_limit(2m)
  tab = open_page()
  tab.click(wedge(0))
  tab.set_storage_full(true)
  tab.click(wedge(9))
  expect tab.count(role(:alert)) == 1
  tab.set_storage_full(false)

  other = open_page("/?star=sun&shell=1")
  follow_hints(other, 1)
  one_mark_made = status(other)
  expect one_mark_made.ends_with("left to decide.")

  tab.click(panel_named(7))
  expect tab.count(role(:alert)) == 0
  tab.reload()
  for number in [1, 7, 9] {
    expect tab.count(css("[aria-label^='Panel {number}, solid']")) == 1
  }

  expect status(tab) == "26 panels left to decide."
  tab.click("Yellow sun")
  expect status(tab) == one_mark_made
}

test "an Undo with nothing to undo still saves the marks on another shell" {
  set_time_limit(2m)
  tab = open_page()
  tab.set_storage_full(true)
  tab.click(wedge(0))
  tab.click("Next shell")
  tab.set_storage_full(false)
  tab.press("ctrl+z")
  expect stored_marks(tab) == "#" + givens[1..] and tab.count(role(:alert)) == 0
}

test "room that's made by clearing the save doesn't cost the marks that weren't in it" {
  set_time_limit(2m)
  tab = open_page()
  tab.click(wedge(0))
  tab.set_storage_full(true)
  tab.click(wedge(0))
  tab.set_storage_full(false)
  store_save(tab, none, is_heard: each(true, false))
  tab.click("Next shell")
  expect stored_marks(tab) == "o" + givens[1..]
}

// The rest of this file compares a run of mishaps with a plain model of what each shell keeps.

// These happen on the first two red dwarfs.
type Mishap =
  | mark
  | change_shell
  | fill_storage
  | make_room
  | other_tab_marks(is_same_shell: Bool, is_heard: Bool)
  | other_tab_visits(is_heard: Bool)

// One shell's marks in storage, and in this tab. This tab marks `free[0]`, and another the rest.
data ModelShell { number: Number, free: List<Size>, stored: List<Mark>, in_tab: List<Mark> }

fn model_shell(number: Number) -> ModelShell {
  puzzle = set_puzzle(:dwarf, number).puzzle
  free = puzzle.plan.bands[0].panels.filter(panel => puzzle.givens[panel] == :undecided)
  ModelShell { number, free, stored: puzzle.givens, in_tab: puzzle.givens }
}

fn compare_with_model(mishaps: [Mishap]) {
  tab = open_page()
  var shells = [model_shell(1), model_shell(2)], now = 0, has_room = true, sun: Number = 1
  for mishap in mishaps {
    match mishap {
      :mark => {
        edit shell = shells[now]
        panel = shell.free[0]
        tab.click(wedge(panel))
        shell.in_tab[panel] = Mark.all[(Int(shell.in_tab[panel]) + 1) % 3]
      }
      :change_shell => {
        tab.click(if now == 0 { "Next shell" } else { "Previous shell" })
        now = 1 - now
      }
      :fill_storage | :make_room => {
        has_room = mishap == :make_room
        tab.set_storage_full(not has_room)
        continue
      }
      :other_tab_marks(is_same_shell, is_heard) => {
        edit shell = shells[if is_same_shell { now } else { 1 - now }]
        panel = shell.free[1..].first_where(it => shell.stored[it] == :undecided) else continue
        shell.stored[panel] = :solid
        shell.in_tab = shell.stored
        store_marks(tab, :current, dwarf(shell.number), spell(shell.stored), is_heard: is_heard)
        if not is_heard { continue }
      }
      :other_tab_visits(is_heard) => {
        sun += 1
        tab.store(:local, "last-shell/sun", "{sun}", is_heard: is_heard)
        continue
      }
    }

    if has_room and mishap is :mark | :change_shell {
      for edit shell in shells { shell.stored = shell.in_tab }
      expect tab.count(role(:alert)) == 0
    }

    stored = stored_progress(tab)
    expect (tab.stored(:local, "last-shell/sun") else "1") == "{sun}"
    for shell in shells {
      opened = Game(set_puzzle(:dwarf, shell.number).puzzle, stored.marks(dwarf(shell.number)))
      expect spell(opened.marks) == spell(shell.stored)
    }

    shown = shells[now]
    expect shown.free.all(it => tab.count(wedge(it, ".mark-{shown.in_tab[it].name}")) == 1)
  }
}

const by_other_tabs: [Mishap] = [
  :other_tab_marks(true, true), :other_tab_marks(true, false), :other_tab_marks(false, true),
  :other_tab_marks(false, false), :other_tab_visits(true), :other_tab_visits(false),
]

test "once there's room, a move saves every shell, except one that another tab has saved since" {
  set_time_limit(3m)
  meanwhile = by_other_tabs[each(0..6)]
  compare_with_model([
    :mark,
    :fill_storage,
    :mark,
    :change_shell,
    :mark,
    :make_room,
    meanwhile,
    :mark,
    :mark,
  ])
}

test "no run of full storage and other tabs' saves loses a mark that should be kept" {
  set_time_limit(4m)
  var rng = random.new(each(1..=4))
  own: [Mishap] = [:mark, :mark, :mark, :change_shell, :fill_storage, :make_room]
  compare_with_model(List.filled_by(50, _ => {
    if rng.below(4) == 0 { by_other_tabs[rng.below(6)] } else { own[rng.below(6)] }
  }))
}

test "a tab that couldn't save even its visit still follows other tabs, and saves later" {
  set_time_limit(2m)
  compare_with_model([
    :fill_storage, :change_shell, :make_room, :other_tab_marks(true, true), :mark,
  ])
}
