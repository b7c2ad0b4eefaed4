// Which shells were last open. Each fact has a key of its own, outside the save, so that opening a
// shell never writes back anything that it has read.
import ../choice { Choice }
import ../progress { Progress }
import ../setter { Star }

const star_key = "last-star"

fn shell_key(star: Star) -> Text { "last-shell/{star.name}" }

// What storage hasn't yet had room for, by its key.
var unsaved = Map<Text, Text>()

fn recall(key: Str) -> Text? {
  if @unsaved.get(key) is some(text) { text } else { Storage.get(:local, key) }
}

// An older build kept its visits in the save, which stands in until there's a newer one.
pub fn latest(progress: Progress) -> Choice {
  latest_of(Star.from_name(recall(star_key) else "") else progress.older_visit().star, progress)
}

pub fn latest_of(star: Star, progress: Progress) -> Choice {
  Choice.read(star.name, recall(shell_key(star))) else progress.older_visit_to(star)
}

pub fn note(choice: Choice) {
  @unsaved[star_key] = choice.star.name
  @unsaved[shell_key(choice.star)] = "{choice.number}"
  save()
}

pub fn save() {
  @unsaved.retain((key, text) => not Storage.set(:local, key, text))
}
