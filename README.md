# logfit

Fits each JSON log record within a byte limit. It trims the bulkiest, least valued parts, keeps the
record valid, and says exactly what went. Records are read one to a line, from a file or standard
input, and are parsed as they arrive, so a gigabyte attachment takes a few megabytes of memory.

Build it with `stet release -o out/logfit`, and then:

    $ record='{"id":"a41f","level":"error","error":{"message":"upload failed: disk quota exceeded on /data","frames":['$(seq -s, 1 500)']},"body":"'$(seq -s- 1 9999)'"}'
    $ echo "$record" | out/logfit --limit 240
    {"id":"a41f","level":"error","error":{"message":"upload [29 chars omitted]n /data","frames":[1,2,3,"[495 elements omitted]",499,500]},"body":"1-2-3-4-5-6-7-8-9-10-11-12-13-14-15-16[48812 chars omitted]92-9993-9994-9995-9996-9997-9998-9999"}
    $ echo "$record" | out/logfit --limit 160 --protect id --rank 'error.message,*,body'
    {"id":"a41f","level":"error","error":{"message":"upload failed: disk quota exceeded on /data","frames":[1,2,"[497 elements omitted]",500]},"_omitted_fields":1}
    $ echo "$record" | out/logfit --limit 160 --protect body
    logfit: line 1 rejected: its protected fields don't fit in 160 bytes

| Option | Meaning |
|-|-|
| `-l`, `--limit BYTES` | The most bytes in a record, not counting its LF. `16K` is 16,384. |
| `-p`, `--protect PATHS` | Fields that stay whole, or else the record is rejected. |
| `-r`, `--rank PATHS` | Fields from most to least valued. Unlisted ones come last. |

A rejected record is left out and reported on standard error, and the rest go on. The exit code is 0
if every record came out, 1 if any was rejected, and 2 for a wrong option or unreadable input.

## Paths

Separate paths with commas, or repeat the option. A path covers everything inside its field.

- `error.code` matches in `{"error":{"code":1}}`, `{"error.code":1}` and `{"error":[{"code":1}]}`.
- `*` stands for any one name, or for an array's elements. A backslash escapes `,*[]\`.
- Protection always wins. Among ranks, a deeper path beats a shallower one and a name beats a `*`,
  so `--rank 'error,*,request.body'` puts the body below everything else.

## What goes

Whitespace goes first. Then the best ranks stay whole for as long as they fit, and the next rank gets
what's left, apart from up to a quarter that keeps short fields below it. Fields of one rank share
evenly, so the bulkiest lose most. Each nested object or array divides its share in the same way.

| Value | What's left |
|-|-|
| A long string | `"start[1234 chars omitted]end"` |
| A long array | `[1,2,"[96 elements omitted]",99,100]` |
| An object with too many fields | `{"kept":1,"_omitted_fields":12}` |
| A branch whose share has run out | `{"_omitted_fields":3}` or `["[8 elements omitted]"]` |

Memory follows the limit and not the record, apart from one bit for each level of nesting. Many tiny
values cost the most: at a limit of 256K, an array of 25 million digits took about 100 MB and 30
seconds, where a 200 MB string took a fifth of a second.

## How sure it is

**Proved**
- A record that already fits is kept byte for byte, in whatever pieces it arrives.
- When a branch's bytes are divided, a child that's marked as holding a protected field always gets
  a share. Marking it, and the size of its share, are only tested.
- Given what some fields want and the spare bytes, the even share is the largest that those bytes
  allow. Working out those two is only tested.
- One cut of a string keeps only a start and an end of what it had.

**Checked on every record**
- What comes out is within the limit and is valid JSON. It's proved that no record gets around this
  check. If a bug made a shrunk record fail it, that record would be rejected and the rest go on.

**Only tested**
- The counts in the notes are exact, protected fields come out whole, ranks are respected, and a
  record is only rejected when it has to be. These are tried on random records against an
  independent model.
- What counts as valid JSON, which is compared with the standard library's parser.
- Splitting the input into lines, printing, and the memory used, on records of up to a gigabyte.
