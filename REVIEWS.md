# Reviews

## 2027-01-06, of 09b60ea
Four bugs. In each, the program fails on a file that it should have handled. Nothing that I tried
gave a wrong file, a replaced file or a panic.

These were tried on the built program, and worked apart from what's listed below:
- Some 7,000 mixes of prefixes and wraps, and replies inside cut lines.
- 800 files with spare lines, with lines lost, repeated and mixed with another block's, against a
  separate model of the format and the report. Each list of gaps was then resent with `--only`.
- Pipes against files, and input that's closed, reset, non-blocking, partly read or a minute late.
- Odd names, names that are taken by a file, a folder, a pipe or a link, and six decodes at once.
- A block inside a block, a message that's cut short or split, and a file that's cut, extended,
  replaced or removed while it's encoded.
- A 200 MB file, 20,000 blocks, a heading with the largest size, and text that's made to be slow.

### Bugs, worst first
The examples start from this block, which has a heading and 2,723 sections:

    seq 20000 > numbers.txt
    armor encode numbers.txt > block.txt

**1. A file or folder that's reached through a link in the current folder is refused.**

    mkdir ../disk; cp numbers.txt block.txt ../disk; ln -s ../disk docs
    armor encode docs/numbers.txt
    armor decode docs/block.txt --into got
    armor decode block.txt --into docs

- Right: all three succeed. The user named a regular file or a folder of their own, as with a
  `~/Documents` that links to another disk. The same places work as `../disk`, and no page says that
  links are refused.
- Seen: each exits with 2 and `access is denied`, after a message that tells the user to edit
  package.stet. So does a link to the file itself, even by its absolute path.

**2. Adding `> ` to rewrapped lines loses sections, if their prefix is a time or a short name.**

    fold -w 40 block.txt | sed 's/^/2027-01-06 12:03:44 /' | fmt | sed 's/^/> /' |
      armor decode --into got

- Right: `whole: numbers.txt`, as it is without the last `sed`. SPEC.md says that added quote marks
  never change the recovered bytes. NOTES.md allows marks anywhere, and any rewrap after a prefix
  that has a mark. None of its exceptions applies.
- Seen: `damaged: numbers.txt: missing sections 4, 7-9, 104, 108, …`, 252 in all, and no file.
- Likewise, `fold -w 60 | sed 's/^/Bo> /' | tr -d '\n' | fold -w 50 | sed 's/^/> /'` loses section 45.

**3. A reply of two lines, or one long line, loses a line that was quoted and then cut.**

    sed 's/^/> /' block.txt | fold -w 60 | sed '/{1,/a What is this?\nBob' | armor decode --into got

- Right: `whole: numbers.txt`, as it is without `Bob`. NOTES.md says that a reply inside a cut line
  is dropped. None of its exceptions applies: the reply lacks the prefix, and nothing touches the data.
- Seen: `damaged: numbers.txt: missing section 1`, and no file. It's the same with the one line
  `I could not open this one on my laptop yesterday, so could you please send it to me once more`.
- A reply that's rewrapped with the block also loses section 1:
  `fold -w 40 | sed 's/^/Ann> /' | sed '/{1,/a What is this?' | fmt -w 200`.

**4. Quoting with `} ` loses a whole block whose named prefix was rewrapped.**

    fold -w 40 block.txt | sed 's/^/Ann Lee> /' | fmt | sed 's/^/} /' | armor decode --into got

- Right: `whole: numbers.txt`, as it is with `> `. NOTES.md lets `}` be added anywhere, unless a
  prefix's letters touch it, and here they don't.
- Seen: `damaged: block eb86654d: missing sections 0, 1-2722, and any after 2723`. The block of
  `seq 40` gives `no block was found`. Beside a whole block it isn't reported, and the exit code is 0.

### Gaps for the owner to decide
README.md or NOTES.md names all but the last. I saw each, and each could hurt a user.
- **A block with no readable line is lost silently,** with exit code 0 if another block is whole.
- **Some ordinary quoting of cut lines loses much or all of a block,** though SPEC.md makes no
  exception. After `fold -w 40`, each of these does: `Ann Lee> `, `fmt` and then `Bob Ray> `;
  `cat -n | fmt -w 200`; `X` or `Ann} ` and then `fmt`; and the prefix `{ann} `. So do `Ann Lee> `
  and `fmt`, if the lines were joined before the fold. The reply `Ann> sorry`, inside one of Ann's
  cut lines, loses that section.
- **Two good files can share an id, and then neither is saved.** That happened by chance among the
  20,000. Decoding the blocks of `printf 3512 | armor encode -` and `printf 8709 | armor encode -`
  together gives just `damaged: stdin: it has two headings that disagree`.
- **One forged line can damage a whole block.** A false spare line can also stop a group from being
  mended, though enough true ones arrived.
- **A pipe whose writer failed is encoded as if it had finished,** and is then decoded as whole.
- **Ctrl-C or a kill while `decode` is saving leaves part of the file,** hidden, as
  `.NAME.….saving~`. I saw one of 58 MB. Decoding the same block there again removed it.
