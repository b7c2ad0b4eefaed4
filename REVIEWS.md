# Reviews

Of the bugs below, only the panic in a very short window is still open. The double click on a row is mended too, and a link now asks before it replaces marks.

## 2027-01-09, of 7344afe

The built site was tried in a real, headless Chromium 156. There's one bug.

### Bug: a tab that's opening a blue giant erases what another tab saves meanwhile

No notice is shown in any of these. Link A is `?star=dwarf&shell=1&marks=ouuuuuuuouuusuusuuuuossuuusuosusououuuousu`.

**After a crash, a whole solved shell is lost.** This happened in 6 runs of 6.

1. With nothing saved, open `?star=giant&shell=5`, and then `?star=dwarf&shell=1` in a second tab. Wait 7 s.
2. Solve the red dwarf by pressing H. Wait 4 s, and kill the browser, as test/killed_browser.py does.
3. Start it again, and open both addresses together, as a browser that restores its tabs would.
4. Wait 3 s, and reload the red dwarf's tab.

The logbook should read "Solved with 29 hints". README.md says that marks are kept "even through a crash", and that nothing takes a solve back. The tab does show that until the reload. Then the logbook lists no shell, and it's still empty after the browser is closed and started again. Nothing is lost if just one of the tabs is opened, or if the other is a red dwarf.

**A link's marks aren't kept.** This happened in 9 runs of 9. With nothing saved, open `?star=giant&shell=5` in a background tab, and link A in another tab 0, 0.1 or 0.2 s later. Wait 2 s, and reload link A's tab.

The advice should still be "27 panels left to decide.", since a link's marks are "saved at once" (TICKET.md). The tab shows them, and its address goes back to the plain one, but after the reload the shell has only its bolted panels. Two red dwarfs' links that were opened together also lost one shell's marks, in 1 run of 5.

**A move is taken back.** This happened in 12 runs of 12. Make one mark on red dwarf 1. Open `?star=giant&shell=5` in a background tab, and 0.1 to 0.4 s later mark a second panel of the red dwarf.

The advice should stay at "27 panels left to decide." README.md allowed for a lost move only when two tabs save "within a few milliseconds". The mark shows and then goes, the advice is back at 28, and Undo is disabled. A yellow sun did the same at 0.1 s.

### For the owner to decide

Each of these was seen. None is counted as a bug, but each could hurt a player.

- **Marks that a link replaces are easily lost for good.** They're gone after a reload, a look at another shell, or opening the link twice. After "Next shell" and "Previous shell", the notice still says "Undo brings yours back", though Undo is disabled. In a background tab, the notice's 15 s run out unseen, while the tab that had the marks loses them and its Undo, with no notice. Should a link ask before it replaces marks?
- **A link that the browser only preloads replaces marks too.** No tab is then left in which to undo it. This was seen with a test page on the same site that asked Chromium to prerender link A. Preloading from the address bar wasn't tried.
- **On a small phone, the notice that offers Undo covers it.** It covers Redo, Start over and Hint too, at 320×568, 360×640 and 375×553. So does the "don't fit" notice at the first and last of those, until it's dismissed.
- **A finished link is a dead end.** README.md says that it counts once "you finish it with a mark of your own", but a finished shell takes no marks, and a click gets no explanation. So a shell that you solved on your phone stays at "0 panels left" at your desk, unless you start over or undo the link. A link with one panel left counts after one mark.
- **A linked shell's count of hints may be too low.** One hint here, a link with one panel left, and that last mark read "Solved with 1 hint", however many hints went into the link.
- **With full storage, a link's marks leave the address though they aren't saved.** A notice says that they weren't, and a reload loses them.
- **A tab with the build from before links** shows a finished link as "Solved without hints". That never reached the save, since the old tab's next move said that it couldn't be saved.

### What else was tried, and held

- Links with capitals, escapes, a trailing dot or space, two `marks`, a fragment, 7,000 letters, another star's marks and numbers out of range. Back and Forward over a link.
- A link with storage blocked, with a damaged save, over an older build's save, with IndexedDB never answering, and as the only tab after a crash. Copying over plain HTTP and with Caps Lock, and that Ctrl+C copies no link.
- 585 random steps in two tabs, one step at a time, against a separate model of the marks and the logbook: links, clicks, hints, Undo, Redo, Start over, reloads and changes of shell.
- Twelve puzzles, with each star's last, solved by hints alone. No warning showed, every band's figures matched a separate count, and each copied link matched the save.
- Ten screen sizes, and a hint with five layouts on the narrowest.
- What the claims leave open. In a scratch copy, solid and open were swapped as saved marks are read, and opening a shell wiped every shell's marks. All 150 claims were still proved, so README.md now says that those jobs aren't proved.

## 2027-01-09, of f0c61c3

A second review of the same code, in a real, headless Chromium 156, of what the first didn't try. There are three more bugs. The bug above is still open.

### Bug 1: a crash soon after room is made in full storage loses what was saved since

This happened in 3 runs of 3, with one tab.

1. With nothing saved, open `?star=dwarf&shell=1`. Fill the site's localStorage to its last character, under another key. Wait 7 s.
2. Follow a hint. The notice says "Your changes couldn't be saved on this device."
3. Remove that key, and solve the shell by hints. The notice goes, and the logbook reads "Solved with 29 hints".
4. Wait 4 s, and kill the browser, as test/killed_browser.py does.
5. Start it again, and open the same address. The crash has brought the other key back. Wait 3 s, remove it again, and mark Azure's Panel 1.

The logbook should read "Solved with 29 hints". README.md says that once there's room the next move saves everything, that marks are kept "even through a crash", and that nothing takes a solve back. Instead the page opens with an empty logbook and no notice. After the mark it reads "28 panels left", and still does after a reload and a restart.

The solve comes back if step 5 has a reload in place of the mark, but nothing tells the player so. A wait of 70 s in step 4 also gave the empty logbook. Nothing is lost if storage was never full, or if the browser is closed properly.

### Bug 2: when a save is damaged, a new tab erases the marks that an open tab still has

This happened in 4 runs of 4.

1. With nothing saved, follow three hints on red dwarf 1, and four on red dwarf 2. Leave the tab open.
2. From another page of the site, cut the last character off the save, which is `stet-account/:unsent/sun-shell` in localStorage. The first tab's logbook still has "26 panels left" and "21 panels left".
3. Open `?star=sun&shell=1` in a second tab, which shows the notice of a damaged save. Go back to the first.

Both shells should be kept. README.md says of a damaged save: "Marks that can still be had are kept all the same: those in a tab that's already open". Instead the first tab's logbook is empty, and that tab has no notice. Its globe still shows red dwarf 2's marks, with "21 panels left to decide.", but they go at a reload or a look at another shell. Both shells are kept if the first tab makes a move before the second opens.

### Bug 3: a window that's made very short panics, and the globe stays blank until a reload

Open any shell. Shrink the window until the page is 500 pixels wide and 1 to 4 high, and then make it large again. This happened every time, by resizing the window itself, and also with an emulated screen of 700×4. A height of 5 is fine.

The globe should be drawn again, as it is after any other resize. Instead "Something went wrong." shows, and the console has an `IndexSizeError`. The globe is an empty disk from then on, even on another star, yet a click on it still marks the unseen panel. No mark is lost.

### For the owner to decide

Each of these was seen. None is counted as a bug.

- **A double click on a logbook row marks a panel of the shell that it opens.** The second click lands on the globe. At 1280×800, that changed the saved marks for 7 rows of 9, and a double tap at 390×664 did for 4 of 9. Undo takes it back, if it's noticed. On a phone, two taps 0.45 s apart on a lower row pressed Start over, or showed a hint, which counts for good.
- **A tab with a build from before 45070e1 loses its later marks, with no notice.** It was left open while this build was opened in another tab. It then took ten more marks, and a reload dropped all ten. README.md's rule for older builds doesn't mention this. A tab with the build of abb7d4e lost them too, but said that it couldn't save.
- **In a light high-contrast theme, a hint's layouts can't be seen.** Nor can the strips of the planets that aren't chosen, or the key's three colors. The ring's two figures are very faint.
- **In a short window, a hint that's asked for in the ring is explained off the screen.** This was at 1024×500, and at 640×400, which is 1280×800 at 200% zoom. The next H marks the panel all the same.
- **After a crash, the bare address may open an earlier shell** than the last one played. No mark is lost.

### What else was tried, and held

- Nine more ways of coming back from a crash, among them a crash on the first visit, a second crash, and a move, a reload or a close just after the page opens.
- Storage that's really full, with two tabs and no crash. Back and Forward to a cached page, a frozen tab, and closing a tab straight after a move.
- Saves that two real older builds wrote, and a rollback to the build of abb7d4e and forward again.
- 23 puzzles of all three stars, solved by clicking or tapping the middle of the globe where each hint pointed, at three pixel densities. Each was solved with one hint for each panel.
- About 5,300 random steps of real keys, clicks, drags, two-finger touches, resizes and changes of star, with no error.
- Enter held on Hint, and bursts of N, P and H in the ring with the processor slowed six times.
- A save of 3,000 blue giants. The page opened in 0.4 s, a move took about 0.1 s, and the logbook 0.3 s.
