# Notes

## Open questions about the spec
- **What is a record?** We read JSON Lines: one JSON value on each line. A value that's spread over
  several lines is rejected, a line at a time.
- **Does the limit count the line break?** We don't count the LF. If the collector does, give a
  limit that's one lower.
- **What does a rejection look like?** The record is left out of the output, standard error names
  its line and the reason, the other records go on, and the exit code is 1.
- **What is a character?** A Unicode code point of the decoded string, so `\n`, `é` and
  `\ud83d\ude00` are one each.

## Rules that must always hold
1. No record that comes out is over my limit.
2. Every record that comes out is valid JSON.
3. A record that already fits comes out byte for byte as it went in.
4. My protected fields come out whole, or I'm told that the record was rejected. No record vanishes
   silently.
5. Whatever was removed, a note in its place says exactly how many characters, elements or fields
   went, and all the rest is what I logged.
6. A field is never cut to make room for lower-ranked ones, if it could have been kept whole along
   with all those of its rank and above.
7. A huge record doesn't need a huge amount of memory.
