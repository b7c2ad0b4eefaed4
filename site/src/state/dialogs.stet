// Which dialogs are open. There can be several, since a link's question may come while another is.

// A dialog keeps its keys to itself, but only while the focus is in it. That's enough for the help
// and the uncopied link. But the logbook loses the focus if another tab takes away the row that has
// it, and no key may change the marks that a link is asking about. So those two pause the keys.
pub table Kind  | pauses_keys: Bool {
  help          | false
  logbook       | true
  uncopied_link | false
  link_question | true
}

var open = Set<Kind>()

pub fn show(kind: Kind) { @open.add(kind) }
pub fn close(kind: Kind) { @open.swap_remove(kind) }
pub fn is_open(kind: Kind) -> Bool { @open.has(kind) }

pub live is_any_open = not @open.is_empty()
pub live are_keys_paused = @open.any(kind => kind.pauses_keys)
