# Notes

## Rules that must always hold
1. Every record that comes out is valid JSON, and is within my limit.
2. A record that already fits comes out byte for byte as it went in.
3. My protected fields come out whole, or I'm told that the record was rejected. No record vanishes
   silently.
4. Whatever was removed, a note in its place says exactly how many characters, elements or fields
   went, and all the rest is what I logged.
5. A valid record is never rejected if it can be fitted with its protected fields whole and exact
   notes for what went, however large it is and whatever `--keep` finds in it.
6. A field is never cut to make room for lower-ranked ones, if it could have been kept whole along
   with all those of its rank and above. A rank's wanted parts come before the rest of it, so if they
   can all fit, with the protected fields and better ranks whole and exact notes for the rest, they
   all come out whole, however large the record is and wherever they stand in it.
7. A cut passage keeps its last match whole, and a cut row keeps the passages and smaller rows inside
   it whole, whenever its room can hold them.
8. The same record with the same options always gives the same answer, however it arrives and
   wherever it stands in the input.
9. With `--rejects FILE`, every rejected line is in FILE, whole and byte for byte, or I'm told that
   it couldn't be saved, even when runs share a pipe. Once the run has started on the records, nothing
   that happens to FILE changes which of them come out, or how.
10. A huge record doesn't need a huge amount of memory.
11. A record of a few kilobytes never takes seconds, however it's nested and whatever its fields are
    named.

## Other rules that a user would notice

### Input
- Any JSON value can be a record, and escaped lone surrogates are accepted. A line that isn't strict
  JSON in UTF-8, such as one with `NaN` or a part of a value that's spread over several lines, is
  rejected even if it fits.
- Names may be repeated. Two fields with one name are unrelated, so either can go while the other
  stays. Protecting the name keeps both.
- Blank lines are skipped. The last record gets an LF if it had none.
- A byte-order mark at the start of the input is skipped, as no part of any record. A later line that
  starts with one isn't strict JSON.
- A CR before the LF is part of the record. It counts toward the limit, and goes with the other
  whitespace if the record is too large.
- A path with an empty name, an unescaped bracket, or a `*` inside a name is refused, since it would
  otherwise match nothing without saying so. Spaces around a path are ignored.

### What goes, and its notes
- A shrunk record loses the whitespace between tokens, even inside a protected field, and that gets no
  note.
- A string's note counts the Unicode code points of the decoded string, so `\n`, `é` and
  `\ud83d\ude00` are one each. A branch's note counts its own fields or elements, and not what was
  nested in them.
- If an object keeps a field named `_omitted_fields`, its note is `_omitted_fields_2`, and so on.
- Text in the input that looks like a note is ordinary text. So a second pass counts only what that
  pass removed, and takes the old notes for characters, elements or fields.
- A number is never shortened. If it can't stay, it becomes a string such as `"[400 chars omitted]"`.
  A name is never shortened either, so its field stays or goes.
- A branch that's inside 32 others is kept whole or summarized. Paths aren't followed into it, so it
  counts as protected, or as ranked, if such a path could lead there. Rule 5 takes it as such.
- An array can have several gaps, when elements in its middle hold protected fields, or fields that
  are ranked above the array's elements, or wanted parts. If the ranked ones don't all fit, the
  first and last of them stay.
- The quarter for short fields goes to the best-ranked first, then the outermost, then the shortest.
  In an array it goes to the array's own first and last elements. If a rank has just one wanted part,
  short fields give way to what that part has to keep (rule 7).

### `--keep`
- A line feed counts as one of a passage's 200 characters, so one that's the 201st isn't wanted.
- An escaped lone surrogate matches nothing, not even U+FFFD.
- A string that's inside 32 branches is searched. A branch there isn't, even in a protected field,
  but it's wanted whole if it's part of a wanted row.
- Passages that touch or overlap are one. A passage's last match is the one that ends last, and its
  first is the one that starts first, or in a tie, the longest.
- If the wanted parts don't all fit and there's room for only one, it's the last. The first and last
  share the room evenly if they can't both be whole, and then none between them stays. A string or an
  array that's one of those two divides its share in the same way, so it may keep only its own last.
- If an object's fields can't each keep their last match, fewer of them stay.
- A cut passage on one line keeps all from its first match to its last, if that fits. One that has
  several lines with matches keeps its first and last lines before those between.
- A TEXT that matches nothing can still change a little which parts of a large record stay, since the
  record is then trimmed at other points as it's read.

### `--rejects`
- The file counts as the input or the output under any name, and when it's standard input or standard
  output. A device, such as a terminal or /dev/null, is never refused for either reason.
- If the file doesn't end with an LF, one is added before the next rejected line, so that the two stay
  apart. So a file that can be written but not read is refused at the start.
- If the file is moved or removed during a run, the next rejected line starts a new one.
- A saved line isn't synced, so it survives a kill but maybe not a power cut.
- A line that can't be saved leaves no part of itself in the file, unless the run is killed just then,
  or the disk won't let the file be cut back. Later lines are still tried. A pipe can't be cut back,
  so if a run is killed in mid-line, the next line follows that part.
- Runs that share a file or a pipe take turns, a line at a time, by a lock on it, which other programs
  that write to the pipe have to take too. A line that has waited 10 seconds for its turn counts as
  one that couldn't be saved, so that the records go on (rule 9).
- A run waits for a pipe's reader, as it does for standard output's. So if the reader stops for 10
  seconds, the lines of the runs that are waiting their turn count as unsaved.
- If a long line can't be copied to the temporary file, that only matters if the line is then
  rejected, when it counts as one that couldn't be saved.
