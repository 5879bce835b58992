# Reviews

## 2027-01-06, of 09b60ea
Four bugs. In each, the program fails on a file that it should have handled. Nothing that I tried
gave a wrong file, a replaced file or a panic.

These were tried on the built program, and worked apart from what's listed below:
- Some 7,000 mixes of prefixes and wraps, and replies inside cut lines.
- 800 files with spare lines, with lines lost, repeated and mixed with another block's, against a
  separate model of the format and the report. Each list of gaps was then resent with `--only`.
- Pipes against files, and input that's closed, reset, non-blocking, partly read or a minute late.
- Odd names, names that are taken by a file, a folder, a pipe or a link, and six decodes at once.
- A block inside a block, a message that's cut short or split, and a file that's cut, extended,
  replaced or removed while it's encoded.
- A 200 MB file, 20,000 blocks, a heading with the largest size, and text that's made to be slow.

### Bugs, worst first
The examples start from this block, which has a heading and 2,723 sections:

    seq 20000 > numbers.txt
    armor encode numbers.txt > block.txt

**1. A file or folder that's reached through a link in the current folder is refused.**

    mkdir ../disk; cp numbers.txt block.txt ../disk; ln -s ../disk docs
    armor encode docs/numbers.txt
    armor decode docs/block.txt --into got
    armor decode block.txt --into docs

- Right: all three succeed. The user named a regular file or a folder of their own, as with a
  `~/Documents` that links to another disk. The same places work as `../disk`, and no page says that
  links are refused.
- Seen: each exits with 2 and `access is denied`, after a message that tells the user to edit
  package.stet. So does a link to the file itself, even by its absolute path.

**2. Adding `> ` to rewrapped lines loses sections, if their prefix is a time or a short name.**

    fold -w 40 block.txt | sed 's/^/2027-01-06 12:03:44 /' | fmt | sed 's/^/> /' |
      armor decode --into got

- Right: `whole: numbers.txt`, as it is without the last `sed`. SPEC.md says that added quote marks
  never change the recovered bytes. NOTES.md allows marks anywhere, and any rewrap after a prefix
  that has a mark. None of its exceptions applies.
- Seen: `damaged: numbers.txt: missing sections 4, 7-9, 104, 108, …`, 252 in all, and no file.
- Likewise, `fold -w 60 | sed 's/^/Bo> /' | tr -d '\n' | fold -w 50 | sed 's/^/> /'` loses section 45.

**3. A reply of two lines, or one long line, loses a line that was quoted and then cut.**

    sed 's/^/> /' block.txt | fold -w 60 | sed '/{1,/a What is this?\nBob' | armor decode --into got

- Right: `whole: numbers.txt`, as it is without `Bob`. NOTES.md says that a reply inside a cut line
  is dropped. None of its exceptions applies: the reply lacks the prefix, and nothing touches the data.
- Seen: `damaged: numbers.txt: missing section 1`, and no file. It's the same with the one line
  `I could not open this one on my laptop yesterday, so could you please send it to me once more`.
- A reply that's rewrapped with the block also loses section 1:
  `fold -w 40 | sed 's/^/Ann> /' | sed '/{1,/a What is this?' | fmt -w 200`.

**4. Quoting with `} ` loses a whole block whose named prefix was rewrapped.**

    fold -w 40 block.txt | sed 's/^/Ann Lee> /' | fmt | sed 's/^/} /' | armor decode --into got

- Right: `whole: numbers.txt`, as it is with `> `. NOTES.md lets `}` be added anywhere, unless a
  prefix's letters touch it, and here they don't.
- Seen: `damaged: block eb86654d: missing sections 0, 1-2722, and any after 2723`. The block of
  `seq 40` gives `no block was found`. Beside a whole block it isn't reported, and the exit code is 0.

### Gaps for the owner to decide
README.md or NOTES.md names all but the last. I saw each, and each could hurt a user.
- **A block with no readable line is lost silently,** with exit code 0 if another block is whole.
- **Some ordinary quoting of cut lines loses much or all of a block,** though SPEC.md makes no
  exception. After `fold -w 40`, each of these does: `Ann Lee> `, `fmt` and then `Bob Ray> `;
  `cat -n | fmt -w 200`; `X` or `Ann} ` and then `fmt`; and the prefix `{ann} `. So do `Ann Lee> `
  and `fmt`, if the lines were joined before the fold. The reply `Ann> sorry`, inside one of Ann's
  cut lines, loses that section.
- **Two good files can share an id, and then neither is saved.** That happened by chance among the
  20,000. Decoding the blocks of `printf 3512 | armor encode -` and `printf 8709 | armor encode -`
  together gives just `damaged: stdin: it has two headings that disagree`.
- **One forged line can damage a whole block.** A false spare line can also stop a group from being
  mended, though enough true ones arrived.
- **A pipe whose writer failed is encoded as if it had finished,** and is then decoded as whole.
- **Ctrl-C or a kill while `decode` is saving leaves part of the file,** hidden, as
  `.NAME.….saving~`. I saw one of 58 MB. Decoding the same block there again removed it.

## 2027-01-06, of 1d73f87: a second review of the same code
Five more bugs, numbered on from those above. In each, sections are lost from lines that were cut,
though none of the exceptions in NOTES.md applies. Nothing that I tried gave a wrong file, a
replaced file or a panic.

These were tried on the built program, and worked apart from what's listed below:
- Some 150 chosen edits, such as two rounds of quoting, prefixes that vary or are at their longest,
  names outside ASCII, UTF-16, CR line ends, page headers, and chat with several speakers.
- A 4.4 GB file, mended at the 4 GiB mark and past it.
- 80,001 messages in one run, a folder of 200,000 files, and 80 MB of source code and binary data
  around a block.
- Every Unicode character in a name, and different files that share a name of 255 bytes.
- Decoding from a terminal, a named or non-blocking pipe and /dev/stdin, with odd `--into` paths, a
  umask, a limit on file size, closed streams and a current folder that's been removed.
- A message that's cut, extended or replaced while it's decoded, and a folder that's moved, removed
  or given a file of the same name meanwhile.

### Bugs, worst first
The examples use the same block.txt as above.

**5. A whole block is lost if it's quoted by name, cut, quoted by another name and rewrapped.**

    sed 's/^/Ann> /' block.txt | fold -w 40 | sed 's/^/Bob Ray> /' | fmt | armor decode --into got

- Right: `whole: numbers.txt`, as it is without the first `sed`, or without `fmt`. NOTES.md lets any
  prefix stand before an uncut line, and allows any rewrap after a prefix that has a mark. No lines
  were joined before `Bob Ray> ` was added, and no prefix was added after it was moved.
- Seen: `damaged: numbers.txt: missing sections 1-2723`, and no file. With `fold -w 72` and
  `fmt -w 200`, it's sections 1-2722.
- With `12:03 bob: ` for `Bob Ray> `, and `fmt -w 200`, it says `no block was found`.
- Words before the block do the same to its heading. This loses section 0:
  `sed '1s/^/Here it is: /' | fold -w 60 | sed 's/^/Bob Ray> /' | fmt -w 200`.

**6. A plain `> ` loses most of a block, if its lines are then cut, given a time and rewrapped.**

    sed 's/^/> /' block.txt | fold -w 40 | sed 's/^/12:03 /' | fmt | armor decode --into got

- Right: `whole: numbers.txt`, as it is without the first `sed`. SPEC.md says that added quote marks
  never change the recovered bytes. In bug 2 the mark is added last, and here it's added first.
- Seen: `damaged: block eb86654d: missing sections 0, 309, 494, …`, 1,731 in all, and no file.

**7. A prefix that ends in `}` after a blank loses nearly all of a block, if it's rewrapped.**

    fold -w 60 block.txt | sed 's/^/Ann Lee } /' | fmt | armor decode --into got

- Right: `whole: numbers.txt`, as it is with `Ann Lee > `. NOTES.md only excepts a prefix whose
  letters touch the `}`. Unlike bug 4, this takes just one round of quoting.
- Seen: `damaged: numbers.txt: missing sections 1-2722`, and no file.

**8. A prefix whose letters change between a line's pieces can lose it, with no rewrap at all.**

    fold -w 30 block.txt | sed '1,5s/^/[11:59 AM] Ann Lee: /; 6,$s/^/[12:00 PM] Ann Lee: /' |
      armor decode --into got

- Right: `whole: numbers.txt`, as it is when the time goes from 11:58 to 11:59. NOTES.md says that a
  prefix is dropped if it starts the lines, and only excepts varying letters after a later wrap.
- Seen: `damaged: numbers.txt: missing section 1`, and no file.
- Line numbers in hex lose 1,190 sections, and in decimal none:
  `fold -w 30 | awk '{printf "%x %s\n", NR, $0}'`.

**9. A one-word reply loses a cut line, if the two speakers' names differ only in their digits.**

    fold -w 60 block.txt | sed 's/^/<guest12> /' | sed '/{1,/a <guest34> thanks' |
      armor decode --into got

- Right: `whole: numbers.txt`, as it is with `<bob> thanks`. NOTES.md only excepts a one-word reply
  that has the block's own prefix, and this has someone else's.
- Seen: `damaged: numbers.txt: missing section 1`, and no file. It's the same if speakers are shown
  by phone number, as `+44 7700 900123: ` and `+44 7700 900456: ok`.

### Gaps for the owner to decide
I saw each of these. NOTES.md touches on the last two, and no page names the others.
- **A long list of gaps can't be given to `--only`,** though README.md says to do that. A 20 MB file
  that lost one line in 25 had a list of 156 KB, and the shell said `Argument list too long`. It has
  to be split over several runs.
- **A second `--only` silently replaces the first.** `--only 1 --only 2` prints just section 2, and
  exits with 0.
- **The list for a block with no heading is refused by `--only`.** The user has to turn
  `and any after 2723` into `2723-`.
- **One message that can't be read stops everything.** With a folder or a mistyped name among the
  messages, `decode` exits with 2 and saves nothing, not even blocks that it has read whole.
- **Lines that are resent under another name don't join their block.** Resending with
  `armor encode - --only 2 < numbers.txt`, with no `--name`, gives two damaged blocks and no hint why.
- **What mail and chat software puts at the end of a cut line can lose it.** Quoted-printable's
  `=20` lost 2,718 sections, in `sed 's/^/> > > /' | fold -w 60 | sed 's/$/ /' | python3 -m quopri`.
  After `fold -w 60`, the `\n` of a JSON export lost the heading.
