// Once a section's line has been cut, what stands between its pieces may be made of symbols too: a
// name in a quote prefix, or a reply. Its looks can't always settle which words those are. So the
// section is read in a few ways at once, and its CRC picks the right one.

must not panic

import ./section { Draft, Place, Section, is_hopeless }

// Where a word stands.
pub type Position =
  | expected  // on the section's first line, or right after the prefix on a later one
  | later     // after another word, on a later line that has the prefix
  | aside     // on a later line that lacks the prefix

// What a word looks like. A mark may be added anywhere, so any of them may still be data.
pub type Look =
  | prefix  // the next word of the learned prefix
  | name    // right before a `>`, as in "Ann>"
  | label   // right before another mark, as in "ann:"
  | plain

// The words that a way drops for their looks. Each case drops those of the one before it too.
type Words = nothing | prefixes | names | labels

// The replies that a way drops: those without the prefix, or those of several words as well.
type Replies = kept | unquoted | wordy

// The first way is always tried first, so no guess about a prefix can spoil a section that has only
// had marks and line breaks added.
table Way           | words: Words | replies: Replies {
  every_word        | :nothing     | :kept
  no_spelling       | :nothing     | :kept  // drops the prefix by its symbols, and not by its words
  no_prefix         | :prefixes    | :kept
  no_names          | :names       | :kept
  no_names_or_aside | :names       | :unquoted
  no_names_or_talk  | :names       | :wordy
  no_labels         | :labels      | :kept
  quoted_lines      | :labels      | :unquoted
  lone_words        | :labels      | :wordy
}

type Effect = keep | drop_word | drop_line

table effect(words: Words, replies: Replies, position: Position, look: Look) -> Effect {
  _                 | :wordy              | :later | _       => :drop_line
  _                 | :unquoted or :wordy | :aside | _       => :drop_word
  :nothing          | _                   | _      | _       => :keep
  _                 | _                   | _      | :prefix => :drop_word
  :names or :labels | _                   | _      | :name   => :drop_word
  :labels           | _                   | _      | :label  => :drop_word
  _                 | _                   | _      | _       => :keep
}

const way_count = Way.all.size

// A set of ways, with a bit for each.
type Ways = u16

const all_ways = u16((1 << way_count) - 1)

fn ways_that(wanted: Effect, position: Position, look: Look) -> Ways {
  var ways = u16(0)
  for way in Way.all {
    if effect(way.words, way.replies, position, look) == wanted { ways |= u16(1) << Int(way) }
  }

  ways
}

// The ways that drop a word, and those that drop its line, by its position and then its look.
type Droppers = [[(Ways, Ways); look_count]; position_count]

const position_count = Position.all.size
const look_count = Look.all.size
const droppers = dropper_table()

fn dropper_table() -> Droppers {
  var by_position: Droppers = [[(0, 0); look_count]; position_count]
  for position in Position.all {
    for look in Look.all {
      by_position[Int(position)][Int(look)] =
        (ways_that(:drop_word, position, look), ways_that(:drop_line, position, look))
    }
  }

  by_position
}

type Reading { draft: Draft, word_start: Place, line_start: Place }

// Ways share a reading until they disagree, so most sections are only unpacked once or twice.
pub type Readings { all: [Reading; way_count], ways: [Ways; way_count], count: Int = 1 }
  where 1 <= count <= way_count
  // No reading is without a way, so there's always room for one more when two ways part.
  claim every i in 0..@count { @ways[i] != 0 }
  claim @ways[..@count].sum(ways => ways.count_ones()) == way_count
  // The first reading is that of `every_word`.
  claim (@ways[0] & 1) == 1 and @all[0].draft.is_sound()

// The first reading's symbols, from which nothing is ever dropped.
pub spec fn Readings.symbols(self) -> [u8] { @all[0].draft.place.symbols }

// Whether some reading has unpacked this section, with the right CRC.
pub spec fn Readings.hold(self, section: Section) -> Bool {
  any i in 0..@count { @all[i].draft.holds(section) }
}

pub fn Readings.new() -> Readings {
  start = Place.start()
  reading = Reading { draft: Draft.new(), word_start: start, line_start: start }
  Readings { all: [reading; way_count], ways: [all_ways; way_count] }
}

pub fn Readings.begin_section(edit self) {
  claim @symbols().is_empty()

  @count = 1
  @ways[0] = all_ways
  edit first = @all[0]
  first.draft.rewind(Place.start())
  first.word_start = Place.start()
  first.line_start = Place.start()
}

pub fn Readings.begin_line(edit self) {
  claim @symbols() == (old self).symbols()

  for edit reading in @all[..@count] { reading.line_start = reading.draft.place }
}

// Adds a word, or a part of one. `end_word` may take it out again.
pub fn Readings.add(edit self, symbols: [u8]) {
  claim @symbols() == (old self).symbols() + symbols

  for edit reading in @all[..@count] { reading.draft.add(symbols) }
}

pub fn Readings.end_word(edit self, position: Position, look: Look) {
  claim @symbols() == (old self).symbols()

  (drop_word, drop_line) = droppers[Int(position)][Int(look)]
  if drop_word != 0 { @drop(drop_word, :drop_word) }
  if drop_line != 0 { @drop(drop_line, :drop_line) }
  for edit reading in @all[..@count] { reading.word_start = reading.draft.place }
}

// The line's symbols so far have turned out to spell the prefix.
pub fn Readings.end_spelling(edit self) {
  claim @symbols() == (old self).symbols()

  @drop(u16(1) << Int(Way.no_spelling), :drop_line)
}

// If only some of a reading's ways drop the word or the line, they go on in a copy of it.
fn Readings.drop(edit self, ways: Ways, effect: Effect) {
  proved require (ways & 1) == 0
  claim @symbols() == (old self).symbols()

  for i in 0..@count {
    invariant @symbols() == (old self).symbols()

    dropping = @ways[i] & ways
    if dropping == 0 { continue }
    edit reading = @all[if dropping == @ways[i] { i } else { @split(i, dropping) }]
    reading.draft.rewind(if effect == :drop_word { reading.word_start } else { reading.line_start })
  }
}

// Moves some of a reading's ways to a copy of it, and returns the copy's index.
fn Readings.split(edit self, i: Int, ways: Ways) -> Int {
  require 0 <= i < @count, ways != 0, ways != @ways[i], (ways & @ways[i]) == ways
  proved require (ways & 1) == 0
  claim @symbols() == (old self).symbols() and result == old @count and @count == result + 1

  spec shared = @ways[i]
  prove ways.count_ones() + (shared ^ ways).count_ones() == shared.count_ones() by bits
  prove shared.count_ones() >= 2
  proof sum_exceeds_count(@ways[..@count], i)

  @all[@count] = @all[i]
  @ways[@count] = ways
  @ways[i] ^= ways
  @count += 1
  @count - 1
}

proof fn sum_exceeds_count(sets: [Ways], i: Int) {
  require 0 <= i < sets.size, every ways in sets { ways != 0 }

  claim sets.sum(ways => ways.count_ones()) >= sets.size - 1 + sets[i].count_ones()
}

pub fn Readings.are_spoiled(self) -> Bool {
  claim if result { is_hopeless(@symbols()) }

  @all[..@count].all(reading => reading.draft.is_spoiled())
}

// Closes the first reading that makes a whole section, and returns whether there was one.
pub fn Readings.close(edit self) -> Bool {
  claim @symbols() == (old self).symbols()
  claim every sent: Section {
    if @symbols() == sent.symbols() { result and @section() == sent }
  }

  prove every sent: Section {
    if @symbols() == sent.symbols() {
      @all[0].draft.can_close()
        and every found: Section { @all[0].draft.holds(found) == (found == sent) }
    }
  } by {
    section.reads_back(@all[0].draft, sent)
  }

  for edit reading in @all[..@count] {
    if reading.draft.close() { return true }
  }

  false
}

pub fn Readings.section(self) -> Section? {
  claim if result is some(section) { @hold(section) }
  claim if @all[0].draft.is_closed { result is some(section) and @all[0].draft.holds(section) }

  for reading in @all[..@count] {
    if reading.draft.section() is some(section) { return section }
  }

  none
}

pub fn Readings.closed_draft(self) -> read Draft? {
  for reading in @all[..@count] {
    if reading.draft.is_closed { return reading.draft }
  }

  none
}
