# Notes

## Rules that must always hold
1. No record that comes out is over my limit.
2. Every record that comes out is valid JSON.
3. A record that already fits comes out byte for byte as it went in.
4. My protected fields come out whole, or I'm told that the record was rejected. No record vanishes
   silently.
5. Whatever was removed, a note in its place says exactly how many characters, elements or fields
   went, and all the rest is what I logged.
6. A field is never cut to make room for lower-ranked ones, if it could have been kept whole along
   with all those of its rank and above.
7. A huge record doesn't need a huge amount of memory.
8. A valid record is never rejected if it can be fitted with its protected fields whole and exact
   notes for what went, however large it is.
9. The same record with the same options always gives the same answer, however it arrives and
   wherever it stands in the input.
10. If a rank's wanted parts can all fit, with the protected fields and better ranks whole and exact
    notes for the rest, every one of them comes out whole, however large the record is and wherever
    they stand in it.
11. `--keep` never causes a record to be rejected.
12. With `--rejects FILE`, every rejected line is in FILE, whole and byte for byte, or I'm told that
    it couldn't be saved, even when runs share a pipe.
13. Once the run has started on the records, `--rejects` never changes which of them come out, or how.
14. A record of a few kilobytes never takes seconds, however it's nested and whatever its fields are
    named.
15. A cut passage keeps its last match whole, and a cut row keeps the passages and smaller rows inside
    it whole, whenever its room can hold them.

## Other rules that a user would notice
- A record is one line of JSON. A value that's spread over several lines is judged a line at a time.
- A line that isn't strict JSON in UTF-8, such as one with `NaN`, is rejected even if it fits.
- A character is a Unicode code point of the decoded string, so `\n`, `é` and `\ud83d\ude00` are one
  each.
- If a bug ever made a shrunk record invalid or too large, it would be rejected too, with a message
  that says so, and the other records would go on.
- Any JSON value can be a record. Repeated names and escaped lone surrogates are accepted.
- Two fields with one name are unrelated, so either can go while the other stays. Protecting the name
  keeps both.
- Blank lines are skipped. The last record gets an LF if it had none.
- A byte-order mark at the start of the input is skipped, as no part of any record. A later line that
  starts with one isn't strict JSON.
- In a live pipe, a finished line never waits for later input.
- A CR before the LF is part of the record. It counts toward the limit, and goes with the other
  whitespace if the record is too large.
- A shrunk record keeps its order, and the spelling of its names, numbers and escapes. It loses the
  whitespace between tokens, even inside a protected field, and that gets no note.
- A note counts a branch's own fields or elements, and not what was nested in them.
- A number is never shortened. If it can't stay, it becomes a string such as `"[400 chars omitted]"`.
  A name is never shortened either, so its field stays or goes.
- A branch that's inside 32 others is kept whole or summarized. Paths aren't followed into it, so it
  counts as protected, or as ranked, if such a path could lead there. Rule 8 takes it as such.
- An array can have several gaps, when elements in its middle hold protected fields, or fields that
  are ranked above the array's elements, or wanted parts. If the ranked ones don't all fit, the
  first and last of them stay, and up to a quarter of the room goes to the array's own first and
  last elements.
- If an object keeps a field named `_omitted_fields`, its note is `_omitted_fields_2`, and so on.
- Text in the input that looks like a note is ordinary text. So a second pass counts only what that
  pass removed, and takes the old notes for characters, elements or fields.
- A path with an empty name, an unescaped bracket, or a `*` inside a name is refused, since it would
  otherwise match nothing without saying so. Spaces around a path are ignored.
- A line feed counts as one of a passage's 200 characters, so one that's the 201st isn't wanted.
- An escaped lone surrogate matches nothing, not even U+FFFD.
- A string that's inside 32 branches is searched. A branch there isn't, even in a protected field,
  but it's wanted whole if it's part of a wanted row.
- If the wanted parts don't all fit and there's room for only one, it's the last. The first and last
  share the room evenly if they can't both be whole, and then none between them stays. A string or an
  array that's one of those two divides its share in the same way, so it may keep only its own last.
- Passages that touch or overlap are one. A passage's last match is the one that ends last, and its
  first is the one that starts first, or in a tie, the longest.
- A cut passage on one line keeps all from its first match to its last, if that fits. One that has
  several lines with matches keeps its first and last lines before those between.
- If a rank has just one wanted part, short fields give way to what that part has to keep (rule 15).
  If an object's fields can't each keep their last match, fewer of them stay.
- The quarter for short fields goes to the best-ranked first, then the outermost, then the shortest.
  In an array it goes to the first and last elements.
- A TEXT that matches nothing can still change a little which parts of a large record stay, since the
  record is then trimmed at other points as it's read.
- If the file of `--rejects` doesn't end with an LF, one is added before the next rejected line, so
  that the two stay apart. So a file that can be written but not read is refused at the start.
- A line that can't be saved leaves no part of itself in that file, unless the run is killed just
  then, or the disk won't let the file be cut back. Later lines are still tried.
- A saved line isn't synced, so it survives a kill but maybe not a power cut.
- Runs that share the file take turns, a line at a time, by a lock on it. A line that has waited 10
  seconds for its turn counts as one that couldn't be saved, so that the records go on (rule 13).
- If the file is moved or removed during a run, the next rejected line starts a new one.
- The file counts as the input under any name, and when it's standard input. It's refused in the same
  way if it's standard output, where it would mix with the records. A device, such as a terminal or
  /dev/null, is never refused for either reason.
- The file can be a pipe. The run then waits for its reader, as it does for standard output's. Runs
  that share a pipe take turns too, so if its reader stops for 10 seconds, the lines of the runs that
  are waiting their turn count as unsaved. Other programs that write to it have to take its lock.
  A pipe can't be cut back, so if a run is killed in mid-line, the next line follows that part.
- With `--rejects`, a line of over 1 MiB is copied to a temporary file as it arrives (rule 7). If that
  fails, it only matters if the line is then rejected, when it counts as one that couldn't be saved.
