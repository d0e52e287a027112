# Notes

## Open questions about the spec
SPEC.md is a short brief. These are the larger decisions that it leaves open.
- **What is a text document?** Markdown's fenced blocks mark the examples, whatever the file's name.
- **What is a crash?** A program or a shell command that dies of a signal. One that exits with an
  error may be just what a manual wants to show, so that can pass, but it only becomes the new text
  if the author asks.
- **What is the smallest update?** The one that keeps the most of the author's lines, and then adds
  the fewest.

## Rules that must always hold
1. A named placeholder stands for the same text throughout an example.
2. Updating changes no byte outside the failing examples, and checking changes none at all.
3. An example that hangs or crashes is reported as a failure, and never becomes the new expected
   text.
4. An example passes just when the program's replies are what the manual shows.
5. An updated example passes, and keeps the lines and placeholders that still fit.
6. An update never loses an edit that I made meanwhile, or leaves half a manual.
7. Nothing that an example started is left running.
