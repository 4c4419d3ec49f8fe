# logfit

Fits each JSON log record within a byte limit. It trims the bulkiest, least valued parts, keeps the
record valid, and says exactly what went. Records are read one to a line, from a file or standard
input, and are parsed as they arrive, so a gigabyte string takes a few megabytes of memory.

Build it with `stet release -o out/logfit`, and then:

    $ record='{"id":"a41f","level":"error","error":{"message":"upload failed: disk quota exceeded on /data","frames":['$(seq -s, 1 500)']},"body":"'$(seq -s- 1 9999)'"}'
    $ echo "$record" | out/logfit --limit 240
    {"id":"a41f","level":"error","error":{"message":"upload [29 chars omitted]n /data","frames":[1,2,3,"[495 elements omitted]",499,500]},"body":"1-2-3-4-5-6-7-8-9-10-11-12-13-14-15-16[48812 chars omitted]92-9993-9994-9995-9996-9997-9998-9999"}
    $ echo "$record" | out/logfit --limit 160 --protect id --rank 'error.message,*,body'
    {"id":"a41f","level":"error","error":{"message":"upload failed: disk quota exceeded on /data","frames":[1,2,"[497 elements omitted]",500]},"_omitted_fields":1}
    $ echo "$record" | out/logfit --limit 160 --protect body
    logfit: line 1 rejected: its protected fields don't fit in 160 bytes

| Option | Meaning |
|-|-|
| `-l`, `--limit BYTES` | The most bytes in a record, not counting its LF. `16K` is 16,384. |
| `-p`, `--protect PATHS` | Fields that stay whole, or else the record is rejected. |
| `-r`, `--rank PATHS` | Fields from most to least valued. Unlisted ones come last. |
| `-k`, `--keep TEXT` | Text whose lines and rows get room before the rest of their rank. |
| `--rejects FILE` | A file to add each rejected line to, exactly as it came. |

A rejected record is left out and reported on standard error, and the rest go on. The exit code is 0
if every record came out, 1 if any was rejected, and 2 for a wrong option, unreadable input, or a
file for rejects that can't be used or that a line couldn't be saved in.

## Paths

Separate paths with commas, or repeat the option. A path covers everything inside its field.

- `error.code` matches in `{"error":{"code":1}}`, `{"error.code":1}` and `{"error":[{"code":1}]}`.
- `*` stands for any one name, or for an array's elements. If a name has dots, a `*` can stand for
  all of it or for one part, so `*.id` matches in `{"db.example.com":{"id":1}}` and `{"user.id":1}`.
- A backslash escapes `,*[]\`.
- A path can't pick out one element, and doesn't start with `$`. So `items[0]`, `items.0`, `items.-1`
  and `$.items` are refused. If a field really has such a name, put a backslash before it, as in
  `status.\500` or `\$.id`. Names such as `v2`, `5xx` and `$ref` need none.
- A path that matches nothing isn't reported, since a field may well be absent.
- Protection always wins. Among ranks, a deeper path beats a shallower one and a name beats a `*`,
  so `--rank 'error,*,request.body'` puts the body below everything else.

## Keeping what explains a failure

The root cause is often in the middle of a stack trace, and the middle is what goes:

    $ frames() { printf '\\n\\tat %s' $(seq -f "$1.step%g" 40); }
    $ record='{"id":"a41f","stack":"IllegalStateException: checkout'$(frames web)'\nCaused by: deadlock'$(frames db)'"}'
    $ printf '%s\n' "$record" | out/logfit --limit 160
    {"id":"a41f","stack":"IllegalStateException: checkout\n\tat web.step1\n\tat web.[1087 chars omitted] db.step37\n\tat db.step38\n\tat db.step39\n\tat db.step40"}
    $ printf '%s\n' "$record" | out/logfit --limit 160 --keep 'Caused by:'
    {"id":"a41f","stack":"IllegalStateException: checkout\n\tat [586 chars omitted]\nCaused by: deadlock\n[517 chars omitted]tep38\n\tat db.step39\n\tat db.step40"}

Repeat `--keep` for more texts. Commas and spaces are part of TEXT, which can't be empty or have a
line feed. If it starts with a dash, write `--keep=-x`. It's looked for in string values, exactly and
with case, after their escapes are decoded. Names, numbers and a branch inside 32 others aren't
searched, and a TEXT that matches nothing isn't reported. A match makes these parts *wanted*:

- **Its passage:** the match and the text on each side, up to and including the nearest line feed,
  but no more than 200 characters a side.
- **Its row:** any array element that holds the match, or is the string itself, and has at most 1,000
  bytes without its whitespace. A match in a protected field counts too.

A wanted part keeps its rank, and comes before the rest of that rank. If a rank's wanted parts all
fit, they stay whole. If they don't, they share its room, apart from the record's one quarter for
short fields, and a string or an array keeps its first and last before those between. `--keep` never
causes a record to be rejected.

A passage that's too large for its room loses the text beside its matches first. Its last match stays
whole if that room can hold it with exact notes, and so does its first if the room can hold both.
Matches between those two may go, and a match that can't fit may be cut.

A row that's too large for its room is cut as an element of over 1,000 bytes is. The passages and
smaller rows inside it come first, at any depth, and stay whole if they can all fit.

## Saving rejected lines

With `--rejects FILE`, you can read the rejected lines later, or run them again with a larger limit:

    $ printf '%s\n' '{"id":"a41f"}' '{"id":"a41f-0000-0042"}' 'panic: nil map' > app.log
    $ out/logfit --limit 20 --protect id --rejects rejects.jsonl app.log
    {"id":"a41f"}
    logfit: line 2 rejected: its protected fields don't fit in 20 bytes
    logfit: line 3 rejected: invalid JSON at byte 1
    $ cat rejects.jsonl
    {"id":"a41f-0000-0042"}
    panic: nil map

Each one is added to the end of FILE before its rejection is reported, byte for byte and followed by
an LF. FILE is created if it's missing, and what it holds stays. It can be a pipe, and several runs
can share a file or a pipe.

- If FILE can't be opened, or is the input or the output, the run stops before any record, with exit
  code 2.
- If a line can't be saved, as when the disk is full, a message gives its number, the other records
  go on, and the exit code is 2.
- A line may only turn out to be rejected at its last byte. So any line of over 1 MiB is copied to a
  temporary file in `$TMPDIR`, or else /tmp, until it ends. If your lines are huge and /tmp is kept
  in memory, set `TMPDIR` to a folder on a disk.

## What goes

Whitespace goes first. Then the best ranks stay whole for as long as they fit, and the next rank gets
what's left, apart from up to a quarter that keeps short fields below it. Fields of one rank share
evenly, so the bulkiest lose most. Each nested object or array divides its share in the same way, but
the quarter is taken just once for the whole record, and the names, brackets and notes that have to be
there don't count toward it. A record, or a rank, fits if there's any way to fit it, such as by
keeping a `0` that's shorter than its note.

| Value | What's left |
|-|-|
| A long string | `"start[1234 chars omitted]end"` |
| A string with passages | `"Boom[812 chars omitted]\nCaused by: x\n[640 chars omitted]main"` |
| A long array | `[1,2,"[96 elements omitted]",99,100]` |
| An object with too many fields | `{"kept":1,"_omitted_fields":12}` |
| A branch whose share has run out | `{"_omitted_fields":3}` or `["[8 elements omitted]"]` |

Memory follows the limit and not the record, apart from one bit for each level of nesting. Many tiny
values cost the most: at a limit of 256K, an array of 25 million digits took about 100 MB and 30
seconds, where a 200 MB string took a fifth of a second. At a limit of 1M, that array took about
370 MB.

## How sure it is

**Proved**
- A record that already fits is kept byte for byte, in whatever pieces it arrives.
- Each note's count is exact, and all the rest of a shrunk record is what was logged, in the same
  order and spelling. That holds for each of a string's gaps, and no character is split.
- Once a field is known to be protected, it comes out whole, with its name, or the record is rejected.
  That holds however often the record is trimmed as it's read.
- Each step of a protected path is followed, through names, stars and arrays, and no rank beats it.
  A `*` matches a whole name, whatever is in it.
- A line is kept, shrunk or rejected, unless it's all whitespace. If any is rejected, a message is
  printed and the run doesn't count as a success.
- With `--rejects`, nothing is saved unless a line has just been rejected. A failed save is reported
  along with the rejection, and the run counts as failed.
- A long line is split at the same places for parsing, whatever pieces it arrives in.
- A cut string with no passages fits its share of the room. When fields share room evenly, the share
  is the largest that there's room for.
- When a string's or an array's wanted parts don't all fit, they're given no more room than there is,
  and those in the middle get none unless the first and the last get all they need.

**Where the proofs stop**

These jobs come before or after the proved ones, and are only tested:
- Reading the options and the lines, printing the records, the messages' words and the exit code.
- Deciding what's valid JSON, breaking a record into its names and values, and handing all of those
  on, with each string's characters counted right.
- Finding the protected fields: parsing the paths, decoding a name, splitting it at its dots, and
  putting a path's steps together.
- Working out how much room each part needs, and what a passage shows in the room that it gets.
- Saving every rejected line, and the bytes that are saved. It's proved that a save comes before the
  report if the reporting code is handed FILE, but not that it always is.

The proofs don't say that an oversized record is ever accepted, or that the program never crashes. A
crash would leave the later records unread. [REVIEWS.md](REVIEWS.md) lists the bugs that reviews found.

**Checked on every record**
- What comes out is within the limit and is valid JSON. It's proved that no record gets around this
  check, but not that trimming always passes it. If a bug made a shrunk record fail it, that record
  would be rejected and the rest would go on.
- A cut string with passages fits its share of the room. If a bug made it too large, the program would
  crash.

**Only tested**
- Ranks are respected, a cut string or array keeps its ends, the room is used, and an object's note
  has a name of its own. A valid record isn't rejected if there's any way to fit it. These, and the
  notes and protected fields from end to end, are tried on random records against an independent
  model, which searches for each one's smallest form. The records have dotted, escaped and repeated
  names, text that looks like a note, and very deep branches, and the paths have stars.
- `--keep` finds the right passages and rows, keeps them all whole if there's any way to fit them,
  and never causes a rejection. These are tried against the same model. If they don't all fit, they
  get most of the room, and the first and last stay.
- A cut passage keeps its last match and then its first, and a cut row keeps the passages and rows
  inside it. That's tried at the smallest limits that the model says can hold them.
- A record gets the same answer however it arrives and wherever it stands, and a finished line doesn't
  wait for later input.
- `--rejects` saves just the rejected lines, byte for byte, and changes nothing else. That's tried on
  random lines, and also with a failure at each call to the disk, with kills, with runs that share
  a file or a pipe, and on a line of 300 MB. The input and the output are refused under other names
  too.
- A path with an index or a leading `$` is refused.
- A first rank that's too large to stay whole gets most of the room, wherever its fields are. Short
  fields get at most a quarter, beside a rank or wanted parts that are up to 25 levels down.
- A record of a few kilobytes takes under a second, on deep records with all kinds of names.
- What counts as valid JSON, which is compared with the standard library's parser.
- The memory used, on records of up to a gigabyte and with millions of matches, and that a
  record with too many protected fields is rejected before its end.
