// Once a section's line has been cut, what stands between its pieces may be made of symbols too: a
// name in a quote prefix, or a reply. Its looks can't always settle which words those are. So the
// section is read in a few ways at once, and its CRC picks the right one.

must not panic

import ./section { Draft, Place, Section }

// Each way drops more than the one before. The first is always tried first, so no guess about a
// prefix can spoil a section that has only had marks and line breaks added.
type Way = every_word | no_labels | quoted_lines | lone_words

// Where a word stands.
pub type Position =
  | expected  // on the section's first line, or right after the prefix on a later one
  | later     // after another word, on a later line that has the prefix
  | aside     // on a later line that lacks the prefix

type Effect = keep | drop_word | drop_line

// A label is a word of the learned prefix, or one that a mark follows directly, as in "Ann>".
table effect(way: Way, position: Position, is_label: Bool) -> Effect {
  :every_word | _      | _     => :keep
  :lone_words | :later | _     => :drop_line
  _           | _      | true  => :drop_word
  :no_labels  | _      | false => :keep
  _           | :aside | false => :drop_word
  _           | _      | false => :keep
}

type Reading { draft: Draft, word_start: Place, line_start: Place }

const way_count = Way.all.size

// Until the ways disagree about a word, the first reading stands for them all, and `count` is 1.
pub type Readings { by_way: [Reading; way_count], count: Int = 1 } where 1 <= count <= way_count

pub fn Readings.new() -> Readings {
  reading = Reading { draft: Draft.new(), word_start: Place.start(), line_start: Place.start() }
  Readings { by_way: [reading; way_count] }
}

pub fn Readings.begin_section(edit self) {
  @count = 1
  edit first = @by_way[0]
  first.draft.rewind(Place.start())
  first.word_start = Place.start()
  first.line_start = Place.start()
}

pub fn Readings.begin_line(edit self) {
  for edit reading in @by_way[..@count] { reading.line_start = reading.draft.place }
}

// Adds a word, or a part of one. `end_word` may take it out again.
pub fn Readings.add(edit self, symbols: [u8]) {
  for edit reading in @by_way[..@count] { reading.draft.add(symbols) }
}

pub fn Readings.end_word(edit self, position: Position, is_label: Bool) {
  if @count == 1 and effect(:lone_words, position, is_label) != :keep {
    for i in 1..way_count { @by_way[i] = @by_way[0] }
    @count = way_count
  }

  for i in 0..@count { @by_way[i].end_word(effect(Way.all[i], position, is_label)) }
}

fn Reading.end_word(edit self, effect: Effect) {
  match effect {
    :keep => {}
    :drop_word => @draft.rewind(@word_start)
    :drop_line => @draft.rewind(@line_start)
  }

  @word_start = @draft.place
}

pub fn Readings.are_spoiled(self) -> Bool {
  @by_way[..@count].all(reading => reading.draft.is_spoiled())
}

// Closes the first reading that makes a whole section, and returns whether there was one.
pub fn Readings.close(edit self) -> Bool {
  for edit reading in @by_way[..@count] {
    if reading.draft.close() { return true }
  }

  false
}

pub fn Readings.section(self) -> Section? {
  for reading in @by_way[..@count] {
    if reading.draft.section() is some(section) { return section }
  }

  none
}
