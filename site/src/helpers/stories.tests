// Writes and reads the words of a story.
import ../rules/script { Line }

pub const punctuation_marks: List<Text> =
  `-'’.,;:!?/&*_()[]"“”«»–—…🙁`.chars.list().map(mark => "{mark}")

pub fn words_of(line: Line) -> List<Text> { line.words.map(word => word.text) }
