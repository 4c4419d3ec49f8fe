# Reviews

Bugs 1, 2, 4, 5 and 6 have been fixed. Bug 3 and the other points are still as described.

## 2027-01-07, at 8af6265

### Bugs, worst first

**1. Runs that share a pipe for `--rejects` spoil each other's lines, and nothing says so.**

    for c in a b; do python3 -c "for _ in range(300): print('$c' * 20000)" > $c.log; done
    mkfifo p; cat p > saved & exec 3> p
    logfit -l 40 --rejects p a.log 2> a.err & a=$!
    logfit -l 40 --rejects p b.log 2> b.err; wait $a; exec 3>&-; wait
    awk 'length != 20000' saved | wc -l

- Right: 0, or else a "couldn't be saved" message for each spoiled line and exit code 2. That's rule
  12 in NOTES.md, which also says that FILE can be a pipe and that runs sharing it take turns.
- Seen: about 180 of the 600 lines were spoiled in each of three tries, with one run's bytes in the
  middle of the other's line. There was no such message, and both runs exited with 1. Runs that
  shared a regular file kept every line.

**2. `--keep` cuts the match itself, and spends the room on the text beside it.**

    T='java.sql.SQLTransientConnectionException: Connection is not available'
    python3 -c "print('{\"msg\":\"' + 'a' * 1000 + '$T' + 'b' * 1000 + '\"}')" | logfit -l 500 -k "$T"

- Right: the 69 bytes of the match stay, with fewer a's and b's. NOTES.md says that a passage that's
  too large for its room keeps the text around its match, and the match is what the user asked for.
- Seen: `…aaajava.sql.SQLTransientCon[21 chars omitted]nection is not availablebbb…`, with about 190
  a's and 190 b's. The note is 18 bytes, so that cut saved 3. A search of the output for TEXT finds
  nothing.
- At `-l 150`, only `nection is not available` is left of it, followed by about 75 b's. At `-l 16K`, a
  record with 40 such fields had all 40 matches cut.
- A shorter TEXT suffers if a passage has it twice. With `upstream connection refused by peer` on each
  side of 100 dashes, between the same a's and b's, `-l 400` gives
  `…aaaupstream connection refu[122 chars omitted]nnection refused by peerbbb…`.

**3. Two runs at once can print a false warning about the temporary folder.**

    python3 -c "for _ in range(300): print('\"' + 'v' * 1100000 + '\"')" > big.log
    for n in 1 2; do logfit -l 40 --rejects r$n big.log > /dev/null & done; wait

- Right: no message. Nothing is rejected, and the ticket says that the messages are otherwise the same
  as without the option.
- Seen, in four tries of five: `The folder "/tmp/logfit-spool" should be private, but it's a link or
  is owned by another user, … so it's denied. Choose another folder, or chown it.` Both runs were one
  user's, and there was no link. No line went unsaved, even with eight runs at once.

### For the owner to decide

Each of these was seen. They look deliberate, or the program does report them.

- `cat rejects | logfit -l 40 --rejects rejects` feeds on its own output. A file of 6 MB grew until a
  size limit stopped it at 100 MB. It's an easy slip when running the rejects again, and README.md
  says that the input is refused as FILE, with no word on pipes.
- While another program holds a lock on FILE, as in `flock FILE logfit --rejects FILE`, each rejected
  line stalls the records for 10 seconds and isn't saved. Two lines took 20 s.
- If another program is busy appending to FILE with `>>`, lines fail with "it has changed since it was
  read". That was said of 11,427 lines of 20,000, though 3,965 of those were in FILE. None went without
  a message.
- If another user owns a folder named `logfit-spool` in a shared temporary folder, no line of over
  1 MiB can be saved until `TMPDIR` is changed. Each one is reported.

### Tried, with nothing found

- About 60,000 runs on random records against a new model, at limits on and just under what each rank
  needs. They had protected and ranked paths, stars, dotted names, `--keep` and records of megabytes.
  The counts, the rejections and the ranks that stay whole all agreed.
- 140,000 cuts of strings with escapes, surrogates and overlapping matches, some at the edge of the
  parser's window. All were exact and within the limit, and none panicked.
- 300,000 damaged lines against Python's parser. The same ones were rejected, and saved byte for byte.
- Time on records of up to 47 MB, with millions of values, 40 ranks, deep nesting or dense matches. The
  slowest took 11 s. Two million short records took 14 MB of memory.
- `--rejects` through links, `>(…)`, /dev/fd and standard error, with closed streams, a full disk, a
  limit on file size and a reader that has gone. Also appending the output to the input.

## 2027-01-07, second review, at 681f10c

The code hasn't changed since the review above, and its bugs aren't repeated here.

### Bugs, worst first

**4. `--keep` drops the match and keeps its neighbors, when it's in an array inside a row.**

    python3 -c "
    import json
    f = ['at app.step%d' % i for i in range(40)]
    f[20] = 'Caused by: deadlock'
    print(json.dumps({'errors': [{'id': 1, 'frames': f}]}))" | logfit -l 500 -k 'Caused by:'

- Right: `"Caused by: deadlock"` stays, with fewer of the other frames. It's the only match, it takes
  21 bytes of the 500, and it's a row itself. NOTES.md says that a row that's too large keeps the
  fields with a match before its others.
- Seen: `…"at app.step13","[12 elements omitted]","at app.step26"…`. There are 28 frames with no match,
  and no trace of the one that was asked for. It was lost at each limit tried, from 120 to 660.
- A larger record does better: with 80 frames and the match in their middle, it stays at `-l 500`. It
  also stays at `-l 200` if `errors` is an object and not an array of one.
- At `-l 16K`, a record with 40 fields like `errors` lost all 40 matches. A row that's an array itself,
  as in `{"rows":[["ok",…,"failed",…,"ok"]]}`, loses its match too.

**5. With `--keep`, a small, deep record that logfit has shrunk before takes minutes.**

    python3 -c "
    import json
    r = {'stack': ('x' * 3000 + '\nCaused by: ' + 'y' * 200 + '\n') * 3}
    for _ in range(30): r = {'cause': r, 'locals': 'v' * 100}
    print(json.dumps(r))" | logfit -l 1700 -k 'Caused by:' > once
    time logfit -l 1300 -k 'Caused by:' once

- Right: an answer in milliseconds. The record has 1,700 bytes, and NOTES.md allows a second pass. It
  takes 2 ms without `--keep`, and so does going from the original straight to `-l 1300` with it.
- Seen: 80 seconds of CPU, during which a live pipe's later records would wait.
- The time about doubles with each nested object that has a field named `_omitted_fields`. A 7 KB
  record took 0.2 s with 20 of those, 3 s with 24, and 168 s with 30. So anyone who can get their own
  JSON into a log, with TEXT in it, can stall the filter.

**6. A first rank that's nested a few levels down gets less room than the unlisted fields.**

    python3 -c "
    import json
    r = 'E' * 50000
    for k in 'stack', 'cause', 'error', 'event': r = {k: r, **{'f%d' % i: 'v' * 30 for i in range(30)}}
    print(json.dumps(r))" | logfit -l 4K -r event.error.cause.stack | tr -cd E | wc -c

- Right: over 2,048, and about 3,000. README.md says that a first rank that's too large "gets most of
  the room, wherever its fields are", and that short fields below it get up to a quarter.
- Seen: 1,260, while the unlisted fields took 2,690 bytes, or two thirds of the record.
- With other short fields, the stack got 74% of the room one level down, then 55%, 41%, 31%, 22% and 16%.
- README.md also says that each nested object divides its share in the same way. If the owner does want
  a quarter taken at every level, it's the promise of most of the room that has to go.

### For the owner to decide

Each of these was seen, and the documents allow it or don't say.

- `-p=id` protects a field named `=id`, so `id` is cut with no message and exit code 0. `-l=90` is
  refused, and `--protect=id` is the usual form, so it's an easy slip. `-r` and `-k` take it too.
- A dotted name can rank lower than the same field nested. With `-r 'error.stack,*.*'`, the array in
  `{"error":{"stack":[…]}}` stayed whole, but the one in `{"error.stack":[…]}` was cut for a field of
  the second rank. The stars can be read as the whole name and its elements, which is the deeper path.
- With no ranks, a record of `time`, `level`, `msg` and 3,000 fields such as `"k7":7` lost its first
  three fields at `-l 300`, and kept 32 of the tiny ones.
- A second pass hides how much went. A string of 50,000 characters, through `-l 200` and then `-l 60`,
  keeps 39 and says `[159 chars omitted]`.
- Ctrl-C or SIGTERM while a huge line is being saved leaves a part of it in the file of `--rejects`,
  with no message. That happened in 4 tries of 10 on lines of 30 MB. Every line that had been reported
  was there.

### Tried, with nothing found

The first review checked the parts that have to stay whole, so this one looked at those that are cut.

- 42,000 random records of up to 20 or more times the limit, a third of them with `--keep` and a third
  with ranks, measured for unused room, uneven shares, lost ends and lost matches. Bug 4 came from
  these. At limits of 1,000 and up, each used at least 83% of its room. In those with neither option,
  fields shared evenly, and no array that kept 170 bytes or more had lost an end.
- Standard streams that are a terminal, a socket, non-blocking, full or merged by `2>&1`. A live named
  pipe as the input, file names that aren't UTF-8, and odd spellings of the options and the limit.
- The file of `--rejects` moved, emptied or replaced by a link during a run, and its folder switched.
  A `TMPDIR` that's empty, relative, missing, a link or a file. Saving 500,000 lines took 11 s.
- Time with 500 texts to keep, a million passages at `-l 1M`, and a name with five million dots. Each
  took under 2 s. The slowest was 500 ranks on a 4 MB record, at 19 s.
