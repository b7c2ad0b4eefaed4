# Reviews

## 2027-01-09, of 7344afe

The built site was tried in a real, headless Chromium 156. There's one bug.

### Bug: a tab that's opening a blue giant erases what another tab saves meanwhile

No notice is shown in any of these. Link A is `?star=dwarf&shell=1&marks=ouuuuuuuouuusuusuuuuossuuusuosusououuuousu`.

**After a crash, a whole solved shell is lost.** This happened in 6 runs of 6.

1. With nothing saved, open `?star=giant&shell=5`, and then `?star=dwarf&shell=1` in a second tab. Wait 7 s.
2. Solve the red dwarf by pressing H. Wait 4 s, and kill the browser, as test/killed_browser.py does.
3. Start it again, and open both addresses together, as a browser that restores its tabs would.
4. Wait 3 s, and reload the red dwarf's tab.

The logbook should read "Solved with 29 hints". README.md says that marks are kept "even through a crash", and that nothing takes a solve back. The tab does show that until the reload. Then the logbook lists no shell, and it's still empty after the browser is closed and started again. Nothing is lost if just one of the tabs is opened, or if the other is a red dwarf.

**A link's marks aren't kept.** This happened in 9 runs of 9. With nothing saved, open `?star=giant&shell=5` in a background tab, and link A in another tab 0, 0.1 or 0.2 s later. Wait 2 s, and reload link A's tab.

The advice should still be "27 panels left to decide.", since a link's marks are "saved at once" (TICKET.md). The tab shows them, and its address goes back to the plain one, but after the reload the shell has only its bolted panels. Two red dwarfs' links that were opened together also lost one shell's marks, in 1 run of 5.

**A move is taken back.** This happened in 12 runs of 12. Make one mark on red dwarf 1. Open `?star=giant&shell=5` in a background tab, and 0.1 to 0.4 s later mark a second panel of the red dwarf.

The advice should stay at "27 panels left to decide." README.md allowed for a lost move only when two tabs save "within a few milliseconds". The mark shows and then goes, the advice is back at 28, and Undo is disabled. A yellow sun did the same at 0.1 s.

### For the owner to decide

Each of these was seen. None is counted as a bug, but each could hurt a player.

- **Marks that a link replaces are easily lost for good.** They're gone after a reload, a look at another shell, or opening the link twice. After "Next shell" and "Previous shell", the notice still says "Undo brings yours back", though Undo is disabled. In a background tab, the notice's 15 s run out unseen, while the tab that had the marks loses them and its Undo, with no notice. Should a link ask before it replaces marks?
- **A link that the browser only preloads replaces marks too.** No tab is then left in which to undo it. This was seen with a test page on the same site that asked Chromium to prerender link A. Preloading from the address bar wasn't tried.
- **On a small phone, the notice that offers Undo covers it.** It covers Redo, Start over and Hint too, at 320×568, 360×640 and 375×553. So does the "don't fit" notice at the first and last of those, until it's dismissed.
- **A finished link is a dead end.** README.md says that it counts once "you finish it with a mark of your own", but a finished shell takes no marks, and a click gets no explanation. So a shell that you solved on your phone stays at "0 panels left" at your desk, unless you start over or undo the link. A link with one panel left counts after one mark.
- **A linked shell's count of hints may be too low.** One hint here, a link with one panel left, and that last mark read "Solved with 1 hint", however many hints went into the link.
- **With full storage, a link's marks leave the address though they aren't saved.** A notice says that they weren't, and a reload loses them.
- **A tab with the build from before links** shows a finished link as "Solved without hints". That never reached the save, since the old tab's next move said that it couldn't be saved.

### What else was tried, and held

- Links with capitals, escapes, a trailing dot or space, two `marks`, a fragment, 7,000 letters, another star's marks and numbers out of range. Back and Forward over a link.
- A link with storage blocked, with a damaged save, over an older build's save, with IndexedDB never answering, and as the only tab after a crash. Copying over plain HTTP and with Caps Lock, and that Ctrl+C copies no link.
- 585 random steps in two tabs, one step at a time, against a separate model of the marks and the logbook: links, clicks, hints, Undo, Redo, Start over, reloads and changes of shell.
- Twelve puzzles, with each star's last, solved by hints alone. No warning showed, every band's figures matched a separate count, and each copied link matched the save.
- Ten screen sizes, and a hint with five layouts on the narrowest.
- What the claims leave open. In a scratch copy, solid and open were swapped as saved marks are read, and opening a shell wiped every shell's marks. All 150 claims were still proved, so README.md now says that those jobs aren't proved.
