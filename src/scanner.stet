// Finds sections in a stream of text, which may arrive in chunks that are cut anywhere.

must not panic

import ./alphabet { symbol_set }
import ./byte_class { Class, class_of }
import ./section { Draft, Section, opener }

type State = chatter | body
type Action = skip_chatter | begin_section | read_symbols | drop | try_to_close

table action(state: State, class: Class) -> Action {
  _        | :open                        => :begin_section
  :chatter | _                            => :skip_chatter
  :body    | :symbol                      => :read_symbols
  :body    | :blank or :line_end or :mark => :drop
  :body    | :close                       => :try_to_close
}

pub type Scanner { state: State = :chatter, draft: Draft }

pub fn Scanner.new() -> Scanner { Scanner { draft: Draft.new() } }

// Calls `found` with each section that ends in this chunk.
pub fn Scanner.feed<E>(edit self, chunk: [u8], found: fn(Section) fails E) {
  var at = 0
  while at < chunk.size {
    var next = at + 1
    match action(@state, class_of(chunk[at])) {
      :skip_chatter => next += chunk[next..].find_or_end(opener)
      :begin_section => {
        @draft.clear()
        @state = :body
      }
      :read_symbols => {
        next = chunk.skip(next, symbol_set)
        @draft.add(chunk[at..next])
        if @draft.is_spoiled() { @state = :chatter }
      }
      :drop => {}
      // Some people quote with a closing brace, so it's only a mark unless the CRC is right.
      :try_to_close => if @draft.section() is some(section) {
        @state = :chatter
        found(section)
      }
    }

    at = next
  }
}
