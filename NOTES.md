# Notes

## Open questions
- Should a link to a file give the block the file's real name? For now the block has the link's
  name, as typed, which is what a link that already worked gave it.

## Rules that must always hold
1. I get back exactly the bytes that were sent.
2. Added quote marks and changed line breaks never change the recovered bytes. Within the limits
   below, a quote mark at the start of every line loses nothing, whether it's added before or after
   the other edits.
3. A block with a missing section or a wrong length is reported as damaged, and never passed off as
   whole. The report lists exactly the sections that are missing. A rebuilt section isn't missing.
4. The conversation around a block never ends up in a file.
5. A message can't write outside the folder that I chose, or replace a file of mine, even through a
   link in that folder.
6. A large file or a long conversation takes no more memory than a small one, with spare lines too.
   Only the number of blocks, and of sections that come out of order or after a gap, adds to it. If
   two blocks are each in order but their lines are mixed, each takes about 50 bytes more whenever
   its size doubles.
7. If its heading arrives, and each group loses at most N of its sections and spare lines together,
   I get back exactly my file.
8. Spare lines, even false ones, never give me a wrong file, or spoil a block that's whole without
   them.
9. Piped bytes give the same lines as a file with the same name and contents, however the pipe
   delivers them.
10. Encoding leaves no file behind, and changes none of mine.

## Pipes and names
- `encode -` reads standard input to its end before it prints anything. Empty input is an empty
  file. `--spare` and `--only` work, and are refused, as for a file. A file called `-` is `./-`.
- `--name NAME` names the block, in place of `stdin` or the file's own name. Its bytes are used as
  given, even if they start with a dash or aren't UTF-8, and are cut to 255 like any name.
- To keep rule 6, piped bytes wait in a private file with no name, so /tmp needs room for them.
  `$TMPDIR` is ignored. If that file can't be made there, it's made in the current folder. It has a
  name for an instant, before anything is read, so a kill just then would leave it behind, empty.
- `encode` prints nothing, says why and exits with 2 if NAME is empty or has a `/`, or if standard
  input can't be read to its end, or there's nowhere to keep it.

## Spare lines
- Sections 1-200 are a group, 201-400 the next, and so on. `--spare N` takes N from 1 to 50, and
  prints N spare lines and then section 0 again after each group. An empty file has no group.
- A group's spare lines are numbered up from its first section's number, as `{s201,…}`. Each has 40
  bytes, and its CRC takes its number as negative. Spare line j is the sum of each section k divided
  by k XOR (200 + j), in GF(256) with the polynomial 0x11D, counting both from 0 and padding a short
  section with zeros. So sendings with different N work together.
- They survive the same edits as sections, in any message.
- A group with at least as many different spare lines as missing sections is rebuilt, from its
  lowest-numbered spare lines and the first copy of each. Otherwise none of its sections are. No
  others are tried if one of those is false.
- A block that's then whole counts as whole, and its line ends with `: rebuilt sections 1, 3-4`. One
  that still has gaps lists only the sections that neither arrived nor can be rebuilt.
- If every gap is rebuilt but a length or the digest is wrong, the block is reported as if it had no
  spare lines. Nothing is rebuilt without a heading, or with two that disagree.
- A spare line is never used if it hasn't 40 bytes, or if no N gives its number for this file, and
  then it doesn't count as a first copy. Used or not, it shows that there's such a block, and a
  block with only spare lines is `missing section 0, and any after 0`. `{s0,…}` is just talk.

## Resending
- `--only LIST` prints just those sections, in rising order and once each. LIST has numbers and
  ranges between commas, which may overlap and come in any order. `7-` means 7 and any after it,
  even if that's none.
- Spaces and tabs may stand around a number or a range, but not inside one, so `3 - 4` is refused.
- `encode` prints nothing and exits with 2 for a bad N, both options together, an empty or malformed
  list, a backward range, or any other number past the last section.

## Replies
- A reply on lines of its own, with no braces and without the block's prefix, is dropped from a cut
  line, however many lines or words it has. The limits below have the exceptions.

## Limits
- Blanks, bytes outside ASCII and all punctuation but `{`, `,` and `?` may be added anywhere, and
  any prefix at all may stand before a line that's still in one piece. Inside a line that was cut, a
  prefix with letters or digits is dropped if it starts the lines, even if it touches the data or
  marks were added too. If it has a mark, as `Ann Lee>` and `12:03 ann:` do, the line breaks may be
  changed again in any way. A name such as `Ann>` and a reply are dropped too. But letters look just
  like data, so the cases below may lose the sections that they're inside, which then count as
  missing. They can be every section of a block.
  - a `{` comes between the pieces of the line, as it does with the prefix `{ann}`
  - a later wrap moves a prefix with letters or digits, joins it to the data or cuts it in two, and
    - the prefix has no mark, as with `X` or `cat -n`, or its letters or number of digits vary, or
    - another such prefix is added after the wrap, or
    - it isn't right before the section's `{`, since lines were joined before it was added, or
      since the line began with words or an earlier name, or
    - a mark that the prefix has too is added after the wrap, and then wrapped again
  - a prefix whose letters change between a line's pieces, as from `AM` to `PM` or in hex numbers
  - a prefix such as `Ann}`, whose letters touch a `}`, if the lines had any other edit too
  - a reply between the pieces, if the prefix touches the data or has marks put inside it
  - a reply, or a name that isn't part of the prefix, in a section whose data also has a mark right
    after it. That's fine if the names end in `>`, and the data's marks don't begin so
  - a reply between the pieces has the block's own prefix, and either it's one bare word, or a
    piece has a blank or a mark inside it
  - a reply that's rewrapped into the block's lines
  - several replies in one line, with over 10 lines between its first piece and its last, if the
    pieces aren't equally wide or a reply's line is as wide as they are and has as many words
  - words are added at the ends of the pieces
  - a prefix of over 64 bytes, not counting blanks, or over 16 KiB between a section's braces. If
    no more than the prefix was added to the cut lines, it may have 256 letters and digits. One
    reply may be of any length, if the pieces on each side of it take under 2 KiB
  - a section that takes too many guesses, since their time is limited by the size of the text. That
    can happen if it's cut into dozens of pieces that have a reply or a `}` among them, or if it has
    a reply and comes after many lost sections or much source code
- A block with no readable line isn't reported, and `decode` exits with 0 if the others are whole.
- A block's id has 32 bits. Two different files with the same id are reported as one damaged block,
  and neither is saved until they're decoded apart. The first heading gives its name, and says which
  sections are missing. That's a 1% chance with 9,000 files in one run, and anyone who can add a
  line to the text can damage a block on purpose.

## Other rules
- Any path but `-` has to be a regular file, since `encode` reads it twice. It fails if the file
  changes meanwhile, and what it has printed by then is of no use. The same name and contents always
  give the same lines.
- Lines have at most 72 columns up to section 99,999 (4 MB), and one more for each tenfold. The
  heading's line is longer if the name has over 19 bytes, and a spare line has one more for its `s`.
  A name is cut to 255 bytes. The text is 1.8 times as large as the file, without spare lines.
- A section that fails its CRC counts as missing.
- The report goes to standard output, with a line for each block. A damaged block leaves no file,
  not even a partial one.
- A block without section 0 is reported by its id, since its name and size aren't known.
- A block that's quoted several times gives one file, and its copies fill each other's gaps. If they
  disagree about a section despite its CRC, the first is used, and the digest decides whether it's
  whole. If they disagree about its length, the block is damaged.
- In a saved name, `_` replaces `/`, `\`, `:`, control characters, and a first `.` or `-`. Bytes
  that aren't UTF-8 become U+FFFD.
- If the name is taken by other contents, the block's id goes in front, as in `1a2b3c4d-photo.jpg`,
  and then a count too. If it's taken by the same contents, the block is whole and nothing is saved.
- `decode` makes its folder if that's missing, and needs room there for all the sections that it
  finds, as well as for the files. If lines are mixed or out of order, the sections may take twice
  their size. It also needs room for every copy of a spare line, and 2 KB for each group with a gap.
  It saves nothing until its input ends, and two runs take turns.
- If a file can't be saved, `decode` reports the blocks before it, and stops.
