// A spare copy of the save, kept as a file, which a crash doesn't undo and full storage doesn't
// stop. Stet has a copy too, but loses it if there's no room to put it back.
import browser
import json
import ../progress { Progress }

const file_key = "spare-save"

// Each copy is named by a higher number, which is also noted here, where a crash does undo it.
const number_key = "spare-number"

fn noted_number() -> Int { Storage.get(:local, number_key)?.to_int() else 0 }

// The last copy's number. It's none until that copy has been read, and nothing replaces it till
// then.
var last_number: Int? = none

// Returns the copy only if a crash has undone the saves that led to it.
pub fn recover() -> Progress? {
  match await Storage.get_file(file_key) {
    :failed(_) => none
    :missing => {
      @last_number = 0
      none
    }
    :found(file) => {
      number = Files.name(file).to_int() else 0
      text = if number > noted_number() { await Files.read_text(file) } else { none }
      @last_number = number
      json.try_decode<Progress>(try text)
    }
  }
}

pub fn keep(save: Str) {
  number = max(@last_number else return, noted_number()) + 1
  @last_number = number

  // If there's no room for the note, the next visit takes in a copy that it didn't need.
  _ = Storage.set(:local, number_key, "{number}")
  _ = await Storage.set_file(file_key, File([save], "{number}"))
}
