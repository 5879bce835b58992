// Finds the sections in a stream of text. The scanner reads all of it, and whatever it finds no
// section in gets a second look.
import ./salvage { Salvage }
import ./scanner { Scanner }
import ./section { Section, closer }

pub type Finder { scanner: Scanner, salvage: Salvage }
  claim @scanner.is_in_step()

pub fn Finder.new() -> Finder { Finder { scanner: Scanner.new(), salvage: Salvage.new() } }

// Passes on each section that ends in this chunk, in order.
pub fn Finder.read<E>(edit self, chunk: [u8], take_section: fn(Section) fails E) {
  // The scanner gets every byte, once and in order.
  claim if succeeds { @scanner.text == old @scanner.text + chunk }

  var at = 0
  while at < chunk.size {
    text = chunk[at..at + @scanner.read(chunk[at..])]
    at += text.size
    if @scanner.section() is some(section) {
      look_again(before_section(text), edit @salvage, take_section)
      @salvage.skip_section()
      take_section(section)
    } else {
      look_again(text, edit @salvage, take_section)
    }
  }
}

fn look_again<E>(text: [u8], edit salvage: Salvage, take_section: fn(Section) fails E) {
  var rest = text
  while not rest.is_empty() {
    rest = rest[salvage.read(rest)..]
    if salvage.section() is some(section) { take_section(section) }
  }
}

// The text ends with the closing brace of a section that the scanner has read. Any earlier one may
// end a section that it lost, so this returns the text as far as the last of those.
fn before_section(text: [u8]) -> [u8] {
  if text[..text.size - 1].find_last(closer) is some(at) { text[..at + 1] } else { [] }
}
