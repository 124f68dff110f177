// The story that the player has written for Sunday, which is saved as it's typed.
import storage
import ../stories/sunday { sample_story }

live store = storage.slot("story", Text(sample_story))

pub live story = @store.value
pub live is_unreadable = @store.is_unreadable

pub fn write(text: Str) { @store.set(text) }
