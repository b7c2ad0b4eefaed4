// Keeps this tab's progress in storage, through other tabs' saves, damage and crashes.
import storage
import worker
import widgets/toasts
import ../choice { Choice }
import ../progress { Progress }
import ../rules/puzzle { Puzzle }
import ../setter { set_puzzle }
import ./spare
import ./visits

// Its events come just before and just after `progress` takes in what others have saved. Callers
// needn't ask for that, since whatever here writes the save reads it first.
pub helper keeper(on.merging, on.merged) {
  // Only `:unsent` outlasts a crash. What an older build left in `:local` is its first value.
  live older_save = storage.slot("sun-shell", Progress())

  // A slot stops following other tabs once its save has failed. So one reads, and another writes.
  live saved = storage.slot(
    "sun-shell",
    @older_save.value.as_start(),
    area: :unsent,
    on.outside_change: catch_up(),
  )

  // A slot won't write its default over a damaged save, so this one's isn't the empty save.
  live writer = storage.slot<Progress?>("sun-shell", none, area: :unsent)

  // A tab that still has an older build drops the logbook when it saves, and Stet leaves it here.
  live replaced = storage.slot("sun-shell.replaced", Progress(), area: :unsent)

  // All that's known to have been saved, even if storage has since lost it.
  var last_saved = @replaced.value.followed_by(@saved.value)

  // The same, with whatever this tab hasn't yet managed to save.
  pub var progress = @last_saved

  // The same again, once it has any save that this tab hadn't heard of.
  pub fn newest() -> Progress {
    @saved.read_again()
    @progress
  }

  // Makes a change to the newest progress and saves it, unless `make_change` returns none.
  pub fn change<T>(make_change: fn(edit Progress) -> T?) -> T? {
    var made: T? = none
    read_then_write_if(() => {
      made = make_change(edit @progress)
      made is not none
    })

    made
  }

  // Saves whatever is waiting for room, or for a damaged save to be set aside.
  pub fn retry() { read_then_write_if(() => @is_damaged or @writer.has_failed) }

  // A write replaces the whole save, so it has to start from the newest, which this tab may have
  // missed. Reading one that's new runs `catch_up`.
  fn read_then_write_if(needs_write: fn() -> Bool) -> ignorable Bool {
    @saved.read_again()
    is_needed = needs_write()
    if is_needed { write() }
    is_needed
  }

  // Follows the save, and puts back what it has lost. One that's damaged or gone waits for a move.
  fn catch_up() {
    take_in(@saved.value)
    if @saved.found is some(found) and found.has_lost(@last_saved) { write() }
  }

  fn take_in(newest: Progress) {
    on.merging()
    @progress = @progress.redone_on(newest, @last_saved)
    @last_saved = @last_saved.followed_by(newest)
    on.merged()
  }

  // This is only for `read_then_write_if` and `catch_up`, which have just read the save.
  fn write() {
    visits.save()
    if @is_damaged {
      report_damage()
    } else if @progress == @saved.value and not @writer.has_failed {
      return
    }

    @writer.set(@progress)

    // This brings `last_saved` up to date, if the write worked.
    @saved.read_again()
    keep_spare()
  }

  // An older build's save only counts until there's one of this build's.
  live is_damaged = @saved.is_unreadable or (@saved.found is none and @older_save.is_unreadable)
  var has_reported_damage = false

  // The slot sets damaged text aside when it saves, which may take many tries if storage is full.
  fn report_damage() {
    if @has_reported_damage { return }
    @has_reported_damage = true
    text = "Your saved marks couldn't be read, so the shells start afresh."
    toasts.show(text, kind: :warning, duration: 0s)
  }

  // If the save is damaged, this sets it aside, once any crash has had time to bring it back.
  pub fn set_damage_aside() {
    if @is_damaged { await wait_for_recovery() }
    read_then_write_if(() => @is_damaged)
  }

  // Waits for every mark that can still be had, from before a crash or from another tab.
  pub fn gather_marks() {
    await wait_for_recovery()

    // Once a damaged save has been set aside, open tabs put their marks back.
    if read_then_write_if(() => @is_damaged) { await sleep(500ms) }
  }

  var has_recovered = false

  // If there's no room for what a crash took, the save fails, and the notice says so.
  task recover_from_crash {
    if await spare.recover() is some(lost) {
      read_then_write_if(() => {
        take_in(lost)
        @saved.value.has_lost(@last_saved)
      })
    }

    @has_recovered = true
  }

  // The wait also lets the tab hear what others saved while it was busy. The limit is in case the
  // browser never answers.
  fn wait_for_recovery() {
    await race(() => await until @has_recovered, () => await sleep(3s))
  }

  action keep_spare() {
    restart if running

    // The spare copy may have what the save lacks, until that's been taken in and saved.
    await until @has_recovered
    if not @writer.has_failed {
      await spare.keep(Storage.get(:unsent, "sun-shell") else return)
    }
  }

  // What's found waits for the next move's save, as one of its own could cross with another tab's.
  pub fn check(choice: Choice, puzzle: Puzzle) { @progress.check(choice, puzzle) }

  live unchecked = @progress.first_unchecked()

  // An older save's puzzles are set off the page's thread, since a few blue giants would freeze it.
  task check_older_shells {
    restart on @unchecked

    older = @unchecked else return
    puzzle = await worker.run(() => set_puzzle(older.star, older.number).puzzle) else {
      // The worker's script couldn't be loaded, so the page does the work, with a rest each time.
      await sleep(500ms)
      set_puzzle(older.star, older.number).puzzle
    }

    check(older, puzzle)
  }
}
