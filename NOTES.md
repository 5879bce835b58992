# Notes
These are the rules that must always hold, and the others that neither SPEC.md nor README.md gives.

## Open question
Should this be mended, or listed as a limit? Rule 2 fails in a rare case that the limits below don't
cover. The lines are quoted with a mark that has a `}`, cut so that a section's own `}` is a piece
by itself, given a prefix such as `Zoë Lee | ` and wrapped again. The next section may then be lost,
and is reported as missing. src/quoting.tests has an example, and the cause.

## Rules that must always hold
1. A saved file has exactly the bytes that were sent. Quote marks, changed line breaks and false
   spare lines never change them, and the conversation around a block never ends up among them.
2. Within the limits below, a quote mark at the start of every line loses nothing, whether it's
   added before or after the other edits.
3. A block with a missing section or a wrong length is reported as damaged, and never passed off as
   whole. The report lists exactly the sections that neither arrived nor were rebuilt.
4. If its heading arrives, and each group loses at most N of its sections and spare lines together,
   I get my file back. Spare lines, even false ones, never spoil a block that's whole without them.
5. A message can't write outside the folder that I chose, or replace a file of mine, even through a
   link in that folder. Encoding changes no file of mine, and leaves none behind.
6. A large file or a long conversation takes no more memory than a small one, with spare lines too.
   Only the number of blocks, and of sections that come out of order or after a gap, adds to it. If
   two blocks are each in order but their lines are mixed, each takes about 50 bytes more whenever
   its size doubles.
7. The same name and contents always give the same lines, from a file or from a pipe, however the
   pipe delivers them.

## Will my message survive?
A *mark* is a byte outside ASCII, or any punctuation but `{`, `,` and `?`. A *prefix* is what was
put at the start of each line. A line that was *cut* is in several *pieces*.

These always survive:
- A line that's still in one piece, whatever stands before it or after it.
- A line to which only line breaks, blanks and marks were added, anywhere and in any number.

So only a cut line with something else between its pieces is at risk, since letters and digits look
just like data. Find what happened to it below. A section that's lost counts as missing, and an edit
that's made to every line can lose every section. All of this goes for spare lines too.

### It got a prefix with letters or digits
The prefix is dropped where it starts the lines, even if it touches the data or marks were added
too. So is a name such as `Ann>` that isn't part of the prefix. The section may be lost if:
- The prefix's letters change between the pieces, as from `AM` to `PM`, or in hex line numbers.
- The prefix's letters touch a `}`, as in `Ann}`, and the lines had any other edit too.
- The prefix has over 64 bytes, not counting blanks. If nothing else was added to the cut lines, it
  may have up to 256 letters and digits.

### It got such a prefix, and was then wrapped again
A wrap may move the prefix, join it to the data or cut it in two. Any wrap is undone if all four of
these are true, and otherwise the section may be lost:
- The prefix has a mark, and its letters and its number of digits never vary. So `Ann Lee>` and
  `12:03 ann:` will do, but `X` and the numbers of `cat -n` won't.
- The prefix stood right before the section's `{`, apart from quote marks. It didn't if the lines
  had been joined, or if the line began with words or an earlier name.
- No other prefix with letters or digits was added after the wrap.
- No mark that the prefix has too was added after the wrap, and then wrapped again.

### It got a reply between its pieces
A reply on lines of its own, with no braces, is dropped however many lines or words it has. The
section may be lost if:
- The reply was rewrapped into the block's lines.
- The block's prefix touches the data, or had marks put inside it.
- The reply has the block's own prefix, and either it's one bare word, or a piece has a blank or a
  mark inside it.
- The line has several replies, and over 10 lines between its first piece and its last. That's
  still safe if the pieces are equally wide, and no line of a reply has both their width and their
  number of words.

### Whatever it got
The section may also be lost if:
- A `{` comes between its pieces, as it does with the prefix `{ann}`.
- Words were added at the ends of its pieces.
- It has a mark right after some of its data, and also a reply, or a name that isn't part of the
  prefix. That's still safe if every name ends in `>`, and none of the data's marks begins with one.
- It has over 16 KiB between its braces. One reply may still be of any length, if the pieces on each
  side of it take under 2 KiB.
- It takes too many guesses, since their time is limited by the size of the text. That can happen if
  it's in dozens of pieces that have a reply or a `}` among them, or if it has a reply and comes
  after many lost sections or much source code.

## Encoding
- Any path but `-` has to be a regular file, since `encode` reads it twice. It fails if the file
  changes meanwhile, and what it has printed by then is of no use.
- Empty input is an empty file, whose block is just a heading.
- The bytes of `--name` are used as given, even if they start with a dash or aren't UTF-8. Any name
  is cut to 255 bytes.
- The file that holds piped bytes has a name for an instant, before anything is read, so a kill just
  then would leave it behind, empty.
- `--only` prints its sections in rising order and once each. Its numbers and ranges may overlap and
  come in any order, and an open range such as `7-` may be past the end. Spaces and tabs may stand
  around a number or a range, but not inside one, so `3 - 4` is refused.
- `encode` prints nothing, says why and exits with 2 for a bad name, a bad N, `--spare` with
  `--only`, an empty or malformed list, a backward range or any other number past the last section.
  It does the same if standard input can't be read to its end, or there's nowhere to keep it.
- Lines have at most 72 columns up to section 99,999 (4 MB), and one more for each tenfold. The
  heading's line is longer if the name has over 19 bytes, and a spare line has one more for its `s`.

## Spare lines
- Sections 1-200 are a group, 201-400 the next, and so on. An empty file has no group.
- A group's spare lines are numbered up from its first section's number, as `{s201,…}`. Each has 40
  bytes, and its CRC takes its number as negative. Spare line j is the sum of each section k divided
  by k XOR (200 + j), in GF(256) with the polynomial 0x11D, counting both from 0 and padding a short
  section with zeros.
- A group with at least as many different spare lines as missing sections is rebuilt, from its
  lowest-numbered spare lines and the first copy of each. Otherwise none of its sections are. No
  others are tried if one of those is false.
- If every gap is rebuilt but a length or the digest is wrong, the block is reported as if it had no
  spare lines. Nothing is rebuilt without a heading, or with two that disagree.
- A spare line is never used if it hasn't 40 bytes, or if no N gives its number for this file, and
  then it doesn't count as a first copy. Used or not, it shows that there's such a block, and a
  block with only spare lines is `missing section 0, and any after 0`. `{s0,…}` is just talk.

## Decoding
- A section that fails its CRC counts as missing.
- A block without section 0 is reported by its id, since its name and size aren't known.
- A block that's quoted several times gives one file, and its copies fill each other's gaps. If they
  disagree about a section despite its CRC, the first is used, and the digest decides whether it's
  whole. If they disagree about its length, the block is damaged. So anyone who can add a line to
  the text can damage a block on purpose.
- A block's id has 32 bits. Two different files with the same id are reported as one damaged block,
  and neither is saved until they're decoded apart. The first heading gives its name, and says which
  sections are missing. That's a 1% chance with 9,000 files in one run.
- The report goes to standard output. A damaged block leaves no file, not even a partial one.
- In a saved name, `_` replaces `/`, `\`, `:`, control characters, and a first `.` or `-`. Bytes
  that aren't UTF-8 become U+FFFD.
- If the name is taken by other contents, the block's id goes in front, as in `1a2b3c4d-photo.jpg`,
  and then a count too. If it's taken by the same contents, the block is whole and nothing is saved.
- `decode` makes its folder if that's missing, and needs room there for all the sections that it
  finds, as well as for the files. If lines are mixed or out of order, the sections may take twice
  their size. It also needs room for every copy of a spare line, and 2 KB for each group with a gap.
- It saves nothing until its input ends, and two runs take turns. If a file can't be saved, it
  reports the blocks before that one, and stops.
