# logfit

Log collectors reject records that are too large, and those are often the ones that explain a failure.
logfit is a filter that fits each JSON log record within a byte limit. It trims the bulkiest, least
valued parts, keeps the record valid, and says exactly what went. A record that already fits is left
as it is.

## Getting started

Build the program with `stet release -o out/logfit`. It reads one record from each line of a file, or
of standard input, and writes the records to standard output. This example fits a record of 50 KB into
240 bytes:

    $ record='{"id":"a41f","level":"error","error":{"message":"upload failed: disk quota exceeded on /data","frames":['$(seq -s, 1 500)']},"body":"'$(seq -s- 1 9999)'"}'
    $ echo "$record" | out/logfit --limit 240
    {"id":"a41f","level":"error","error":{"message":"upload [29 chars omitted]n /data","frames":[1,2,3,"[495 elements omitted]",499,500]},"body":"1-2-3-4-5-6-7-8-9-10-11-12-13-14-15-16[48812 chars omitted]92-9993-9994-9995-9996-9997-9998-9999"}

You can say which fields matter. Here the id has to stay whole, the error's message comes next, and
the body comes after everything else:

    $ echo "$record" | out/logfit --limit 160 --protect id --rank 'error.message,*,body'
    {"id":"a41f","level":"error","error":{"message":"upload failed: disk quota exceeded on /data","frames":[1,2,"[497 elements omitted]",500]},"_omitted_fields":1}

A line is rejected if it isn't valid JSON, or can't be made to fit with its protected fields whole.
It's then left out and reported on standard error, and the other records go on:

    $ echo "$record" | out/logfit --limit 160 --protect body
    logfit: line 1 rejected: its protected fields don't fit in 160 bytes

| Option | What it does |
|-|-|
| `-l`, `--limit BYTES` | Sets the most bytes in a record, not counting its line feed. `16K` is 16,384. |
| `-p`, `--protect PATHS` | Keeps these fields whole, or else rejects the record. |
| `-r`, `--rank PATHS` | Lists fields from most to least valued. Unlisted ones come last. |
| `-k`, `--keep TEXT` | Gives room to the lines and array elements that have this text, before the rest of their rank. |
| `--rejects FILE` | Adds each rejected line to this file, exactly as it came. |

The exit code is 0 if every record came out, and 1 if any was rejected. It's 2 if an option is wrong,
the input can't be read, the file for rejects can't be used, or a line couldn't be saved in it.

## Reading the output

Wherever something was removed, a note says how much.

| Value | What's left |
|-|-|
| A long string | `"start[1234 chars omitted]end"` |
| A string with a line that `--keep` found | `"Boom[812 chars omitted]\nCaused by: x\n[640 chars omitted]main"` |
| A long array | `[1,2,"[96 elements omitted]",99,100]` |
| An object with too many fields | `{"kept":1,"_omitted_fields":12}` |
| An object or an array with no room left | `{"_omitted_fields":3}` or `["[8 elements omitted]"]` |

## Naming fields

`--protect` and `--rank` take paths, such as `error.code`. Separate them with commas, or repeat the
option. A path covers everything inside its field.

- `error.code` matches in `{"error":{"code":1}}`, `{"error.code":1}` and `{"error":[{"code":1}]}`.
- `*` stands for any one name, or for an array's elements.
- Protection always wins. Among ranks, a deeper path beats a shallower one and a name beats a `*`,
  so `--rank 'error,*,request.body'` puts the body below everything else.
- A path that matches nothing isn't reported, since a field may well be absent.

## Keeping what explains a failure

The root cause is often in the middle of a stack trace, and the middle is what goes. `--keep` saves it:

    $ frames() { printf '\\n\\tat %s' $(seq -f "$1.step%g" 40); }
    $ record='{"id":"a41f","stack":"IllegalStateException: checkout'$(frames web)'\nCaused by: deadlock'$(frames db)'"}'
    $ printf '%s\n' "$record" | out/logfit --limit 160
    {"id":"a41f","stack":"IllegalStateException: checkout\n\tat web.step1\n\tat web.[1087 chars omitted] db.step37\n\tat db.step38\n\tat db.step39\n\tat db.step40"}
    $ printf '%s\n' "$record" | out/logfit --limit 160 --keep 'Caused by:'
    {"id":"a41f","stack":"IllegalStateException: checkout\n\tat [586 chars omitted]\nCaused by: deadlock\n[517 chars omitted]tep38\n\tat db.step39\n\tat db.step40"}

Repeat `--keep` for more texts. It never causes a record to be rejected.

## Saving rejected lines

With `--rejects FILE`, you can read the rejected lines later, or run them again with a larger limit:

    $ printf '%s\n' '{"id":"a41f"}' '{"id":"a41f-0000-0042"}' 'panic: nil map' > app.log
    $ out/logfit --limit 20 --protect id --rejects rejects.jsonl app.log
    {"id":"a41f"}
    logfit: line 2 rejected: its protected fields don't fit in 20 bytes
    logfit: line 3 rejected: invalid JSON at byte 1
    $ cat rejects.jsonl
    {"id":"a41f-0000-0042"}
    panic: nil map

FILE is created if it's missing, and what it already holds stays. It can be a pipe, and several runs
can share a file or a pipe.

## Fine points

Below, a *branch* is an object or an array, and a *rank* is all the fields that are valued alike.
[NOTES.md](NOTES.md) has the rules for rarer cases.

### How the room is shared

Whitespace goes first. Then the best ranks stay whole for as long as they fit, and the next rank gets
what's left, apart from up to a quarter that keeps short fields below it. Fields of one rank share
evenly, so the bulkiest lose most.

Each nested branch divides its share in the same way, but the quarter is taken just once for the whole
record. The names, brackets and notes that have to be there don't count toward it. A record, or a rank,
fits if there's any way to fit it, such as by keeping a `0` that's shorter than its note.

### Paths

- If a name has dots, a `*` can stand for all of it or for one part, so `*.id` matches in
  `{"db.example.com":{"id":1}}` and `{"user.id":1}`.
- A backslash escapes any of `,*[]\`.
- A path can't pick out one element, and doesn't start with `$`. So `items[0]`, `items.0`, `items.-1`
  and `$.items` are refused. If a field really has such a name, put a backslash before it, as in
  `status.\500` or `\$.id`. Names such as `v2`, `5xx` and `$ref` need none.

### Texts to keep

Commas and spaces are part of TEXT, which can't be empty or have a line feed. If it starts with a
dash, write `--keep=-x`. It's looked for in string values, exactly and with case, after their escapes
are decoded. Names, numbers and a branch inside 32 others aren't searched, and a TEXT that matches
nothing isn't reported. A match makes two kinds of part *wanted*:

- Its *passage* is the match and the text on each side, up to and including the nearest line feed,
  but no more than 200 characters a side.
- A *row* is any array element that holds the match, or is the string itself, and has at most 1,000
  bytes without its whitespace. A match in a protected field counts too.

A wanted part keeps its rank, and comes before the rest of that rank. If a rank's wanted parts all
fit, they stay whole. If they don't, they share its room, apart from the record's one quarter for
short fields, and a string or an array keeps its first and last before those between.

A passage that's too large for its room loses the text beside its matches first. Its last match stays
whole if that room can hold it with exact notes, and so does its first if the room can hold both.
Matches between those two may go, and a match that can't fit may be cut.

A row that's too large for its room is cut as an element of over 1,000 bytes is. The passages and
smaller rows inside it come first, at any depth, and stay whole if they can all fit.

### The file for rejects

- Each line is added to the end of FILE before its rejection is reported, byte for byte and followed
  by a line feed.
- If FILE can't be opened, or is the input or the output, the run stops before any record.
- If a line can't be saved, as when the disk is full, a message gives its number, and the other
  records go on.
- A line may only turn out to be rejected at its last byte. So any line of over 1 MiB is copied to a
  temporary file in `$TMPDIR`, or else /tmp, until it ends. If your lines are huge and /tmp is kept
  in memory, set `TMPDIR` to a folder on a disk.

### Memory

Records are parsed as they arrive, so a gigabyte string takes a few megabytes. Memory follows the
limit and not the record, apart from one bit for each level of nesting. Many tiny values cost the
most. At a limit of 256K, an array of 25 million digits took about 100 MB and 30 seconds, where a
200 MB string took a fifth of a second. At a limit of 1M, that array took about 370 MB.

## Known limits

- `-p=id` names a field `=id`, and likewise for `-r` and `-k`. Write `-p id` or `--protect=id`.
- `cat rejects | logfit -l 40 --rejects rejects` feeds on its own output, since logfit can't tell
  where a pipe's lines come from. Use another file when you run the rejects again.
- Another program that appends to the file for rejects can make saves fail, each with a message. One
  that holds the file's lock costs 10 seconds for each rejected line.
- If several runs use `--rejects` at once on lines of over 1 MiB, they can print a false warning about
  the temporary folder. A review also found that another user's `logfit-spool` folder there stops such
  lines from being saved. Setting `TMPDIR` to a folder of your own gets around that.
- Lower ranks can rarely get more than their quarter, when the cut rank or wanted part is inside
  crowded arrays. That was seen in 17 of 30,000 deep records, where the cut string kept as little as
  63% of its room.

## What is proved and what is only tested

### Proved

The compiler proves these for every input.

- A record that already fits is kept byte for byte, in whatever pieces it arrives.
- Each note's count is exact, and all the rest of a shrunk record is what was logged, in the same
  order and spelling. That holds for each of a string's gaps, and no character is split.
- Once a field is known to be protected, it comes out whole, with its name, or the record is rejected.
  That holds however often the record is trimmed as it's read.
- Each step of a protected path is followed, through names, stars and arrays, and no rank beats it.
  A `*` matches a whole name, whatever is in it.
- A line is kept, shrunk or rejected, unless it's all whitespace. If any is rejected, a message is
  printed and the run doesn't count as a success.
- With `--rejects`, nothing is saved unless a line has just been rejected. A failed save is reported
  along with the rejection, and the run counts as failed.
- A long line is split at the same places for parsing, whatever pieces it arrives in.
- A cut string with no passages fits its share of the room. When fields share room evenly, the share
  is the largest that there's room for.
- When a string's or an array's wanted parts don't all fit, their shares add up to no more room than
  there is, and those in the middle get none unless the first and the last get all they need.

The proofs don't say that an oversized record is ever accepted, or that the program never crashes. A
crash would leave the later records unread.

### Checked on every record

- What comes out is within the limit and is valid JSON. It's proved that no record gets around this
  check, but not that trimming always passes it. If a bug made a shrunk record fail it, that record
  would be rejected with a message that says so, and the rest would go on.
- A cut string with passages fits its share of the room. If a bug made it too large, the program would
  crash.

### Only tested

The proofs rely on the jobs that come before and after them, which are only tested.

- The program reads the options and the lines, prints the records, words the messages and passes on
  the exit code.
- It decides what's valid JSON, which the tests compare with the standard library's parser. It breaks
  a record into its names and values, and hands all of those on, with each string's characters counted
  right.
- It finds the protected fields, by parsing the paths, decoding a name, splitting it at its dots and
  putting a path's steps together. It refuses a path with an index or a leading `$`.
- It works out how much room each part needs, and what a passage shows in the room that it gets.
- It saves every rejected line, with the right bytes. It's proved that a save comes before the report
  if the reporting code is handed FILE, but not that it always is.

These rules are only tested too.

- Ranks are respected, a cut string or array keeps its ends, the room is used, and an object's note
  has a name of its own. A valid record isn't rejected if there's any way to fit it. These, and the
  notes and protected fields from end to end, are tried on random records against an independent
  model, which searches for each one's smallest form. The records have dotted, escaped and repeated
  names, text that looks like a note, and very deep branches, and the paths have stars.
- A first rank that's too large to stay whole gets most of the room, wherever its fields are. Short
  fields get at most a quarter, beside a rank or wanted parts that are up to 25 levels down. The last
  of the known limits is an exception.
- `--keep` finds the right passages and rows, keeps them all whole if there's any way to fit them,
  and never causes a rejection. These are tried against the same model. If they don't all fit, they
  get most of the room, and the first and last stay.
- A cut passage keeps its last match and then its first, and a cut row keeps the passages and rows
  inside it. That's tried at the smallest limits that the model says can hold them.
- A record gets the same answer however it arrives and wherever it stands. In a live pipe, a finished
  line never waits for later input.
- `--rejects` saves just the rejected lines, byte for byte, and changes nothing else. That's tried on
  random lines, and also with a failure at each call to the disk, with kills, with runs that share
  a file or a pipe, and on a line of 300 MB. The input and the output are refused under other names
  too.
- A record of a few kilobytes takes under a second. That's tried on deep records with all kinds of
  names.
- Memory stays small on records of up to a gigabyte and with millions of matches. A record with too
  many protected fields is rejected before its end.

To check all of this, run `stet prove --thorough` and then `stet test --thorough --scripts`.
