# Notes

## Open questions
- **Should a damaged block leave a partial file?** The spec says that it's never passed off as
  whole. A file with holes could be taken for the real one, so none is written.
- **Where does the list of missing sections go?** It's printed on standard output, with a line for
  each block.
- **Is the size worth it?** Each line is a section that names its block and has its own checksum, so
  that talk between any two lines does no harm. That makes the text 1.8 times as large as the file,
  where base64 is 1.35 times.

## Rules that must always hold
1. I get back exactly the bytes that were sent.
2. Added quote marks and changed line breaks never change the recovered bytes.
3. A block with a missing section or a wrong length is reported as damaged, and never passed off as
   whole. The report lists exactly the sections that are missing.
4. The conversation around a block never ends up in a file.
5. A message can't write outside the folder that I chose, or replace a file of mine.
6. A large file or a long conversation takes no more memory than a small one.
