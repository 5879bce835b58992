# Notes

## Open questions
- **How far do "quote marks" go?** Blanks, bytes outside ASCII and all punctuation but `{`, `,` and
  `?` may be added anywhere, and any prefix at all may stand before a line that's still in one
  piece. Inside a line that was cut, a prefix with letters or digits is dropped if it starts the
  lines, even if it touches the data or marks were added too. If it has a mark, as `Ann Lee>` and
  `12:03 ann:` do, the line breaks may be changed again in any way. A name such as `Ann>` and a
  reply are dropped too. But letters look just like data, so the cases below may lose the sections
  that they're inside, which are then reported as missing. They can be every section of a block.
  Ruling them out would take a new format, with an alphabet that has no letters and longer lines.
  - a `{` comes between the pieces of the line, as it does with the prefix `{ann}`
  - a later wrap moves a prefix with letters or digits, joins it to the data or cuts it in two, and
    - the prefix has no mark, as with `X` or `cat -n`, or its letters or number of digits vary, or
    - another such prefix is added after the wrap, or
    - it isn't right before the section's `{`, since lines were joined before it was added
  - a prefix such as `Ann}`, whose letters touch a `}`, if the lines had any other edit too
  - a reply between the pieces, if the prefix touches the data or has marks put inside it
  - a reply, or a name that isn't part of the prefix, in a section whose data also has a mark right
    after it. That's fine if the names end in `>`, and the data's marks don't begin so
  - a reply between the pieces has the block's own prefix, and either it's one bare word, or a
    piece has a blank or a mark inside it
  - words are added at the ends of the pieces
  - a prefix of over 64 bytes, not counting blanks, or over 16 KiB between a section's braces. If
    no more than the prefix was added to the cut lines, it may have 256 letters and digits
- **Should a block that's lost entirely be noticed?** If none of its lines can be read, as may
  happen in those cases, it isn't reported, and `decode` exits with 0 if the other blocks are whole.
  A warning for text that only looks like a section would also be set off by talk, such as code.
- **Is a 32-bit id enough?** Two different files with the same id are reported as one damaged
  block, and neither is saved until they're decoded apart. The first heading gives its name, and
  says which sections are missing. That's a 1% chance with 9,000 files in one run, and anyone who
  can add a line to the text can damage a block on purpose. A longer id would change the format.
- **Does rule 6 allow a few bytes for each doubling?** I took it to. If two blocks are each in order
  but their lines are mixed, each takes about 50 bytes more whenever its size doubles, which is at
  most a few KB for a block of any size.
- **Should a damaged block leave a partial file?** The spec says that it's never passed off as
  whole. A file with holes could be taken for the real one, so none is written.
- **Where does the list of missing sections go?** It's printed on standard output, with a line for
  each block.
- **Is the size worth it?** Each line is a section that names its block and has its own checksum, so
  that talk between any two lines does no harm. That makes the text 1.8 times as large as the file,
  where base64 is 1.35 times.

## Rules that must always hold
1. I get back exactly the bytes that were sent.
2. Added quote marks and changed line breaks never change the recovered bytes.
3. A block with a missing section or a wrong length is reported as damaged, and never passed off as
   whole. The report lists exactly the sections that are missing.
4. The conversation around a block never ends up in a file.
5. A message can't write outside the folder that I chose, or replace a file of mine.
6. A large file or a long conversation takes no more memory than a small one. Only the number of
   blocks, and of sections that come out of order or after a gap, adds to it.

## Other rules
- `encode` needs a regular file, and not a pipe, since it reads it twice. It fails if the file
  changes meanwhile, and what it has printed by then is of no use. The same name and contents always
  give the same lines.
- Lines have at most 72 columns up to section 99,999 (4 MB), and one more for each tenfold. The
  heading's line is longer if the name has over 19 bytes. A name is cut to 255 bytes.
- A section that fails its CRC counts as missing.
- A block without section 0 is reported by its id, since its name and size aren't known.
- A block that's quoted several times gives one file, and its copies fill each other's gaps. If they
  disagree about a section despite its CRC, the first is used, and the digest decides whether it's
  whole. If they disagree about its length, the block is damaged.
- In a saved name, `_` replaces `/`, `\`, `:`, control characters, and a first `.` or `-`. Bytes
  that aren't UTF-8 become U+FFFD.
- If the name is taken by other contents, the block's id goes in front, as in `1a2b3c4d-photo.jpg`,
  and then a count too. If it's taken by the same contents, the block is whole and nothing is saved.
- `decode` makes its folder if that's missing, and needs room there for all the sections that it
  finds, as well as for the files. If lines are mixed or out of order, the sections may take twice
  their size. It saves nothing until its input ends, and two runs take turns.
- If a file can't be saved, `decode` reports the blocks before it, and stops.
