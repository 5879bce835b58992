fn tokens_of(text: Str) -> List<Token> {
  var prefix = Prefix.new()
  prefix.learn(text)
  copy prefix.tokens[..prefix.size]
}

fn is_same_prefix(learned: Str, line: Str) -> Bool {
  var prefix = Prefix.new()
  prefix.learn(learned)
  tokens_of(line).all(token => prefix.accept(token)) and prefix.is_matched()
}

test is_same_prefix {
  "", ""                            => true
  "> > ", ">>"                      => true
  "[9:59] <ann> ", "[10:00] <ann> " => true
  "     9\t", "    10\t"            => true
  "2027-01-06T09:00Z ann ", "2027-01-07T10:30Z  ann\t" => true
  "> > ", "> "                      => false
  "> ", "> > "                      => false
  "> ", "| "                        => false
  "Ann> ", "Bo> "                   => false
  "Ann> ", "Anna> "                 => false
}

test "a word has the same token wherever it's cut" (first: List<u8>, second: List<u8>) {
  expect word_token(word_token(empty_word, first), second) == word_token(empty_word, first + second)
}

test "only the start of a very long prefix is learned" {
  expect tokens_of(">".repeat(1000)).size == max_prefix
}

// Returns what's left of a line's symbols after the learned prefix, if it has that.
fn after_spelling(learned: Str, symbols: Str) -> Text? {
  var line = LineSymbols.new(), spelling = Spelling.new()
  line.add(learned)
  spelling.learn(line)
  spelling.begin_line()
  symbols.last_bytes(symbols.size - try spelling.end_in(symbols))
}

test after_spelling {
  "X", "XXdata"                   => "Xdata"
  "A=n n> ", "Anndata"            => "data"
  "[9:59] <ann> ", "1000ann7data" => "7data"
  "ann 12:03", "ann13457data"     => "7data"
  "Ann> ", "An"                   => none
  "Ann> ", "BoAnn"                => none
  "12", "1data"                   => none
  "> ", "data"                    => none
}
