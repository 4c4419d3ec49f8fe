# Reviews

## 2027-01-07, at 8af6265

### Bugs, worst first

**1. Runs that share a pipe for `--rejects` spoil each other's lines, and nothing says so.**

    for c in a b; do python3 -c "for _ in range(300): print('$c' * 20000)" > $c.log; done
    mkfifo p; cat p > saved & exec 3> p
    logfit -l 40 --rejects p a.log 2> a.err & a=$!
    logfit -l 40 --rejects p b.log 2> b.err; wait $a; exec 3>&-; wait
    awk 'length != 20000' saved | wc -l

- Right: 0, or else a "couldn't be saved" message for each spoiled line and exit code 2. That's rule
  12 in NOTES.md, which also says that FILE can be a pipe and that runs sharing it take turns.
- Seen: about 180 of the 600 lines were spoiled in each of three tries, with one run's bytes in the
  middle of the other's line. There was no such message, and both runs exited with 1. Runs that
  shared a regular file kept every line.

**2. `--keep` cuts the match itself, and spends the room on the text beside it.**

    T='java.sql.SQLTransientConnectionException: Connection is not available'
    python3 -c "print('{\"msg\":\"' + 'a' * 1000 + '$T' + 'b' * 1000 + '\"}')" | logfit -l 500 -k "$T"

- Right: the 69 bytes of the match stay, with fewer a's and b's. NOTES.md says that a passage that's
  too large for its room keeps the text around its match, and the match is what the user asked for.
- Seen: `…aaajava.sql.SQLTransientCon[21 chars omitted]nection is not availablebbb…`, with about 190
  a's and 190 b's. The note is 18 bytes, so that cut saved 3. A search of the output for TEXT finds
  nothing.
- At `-l 150`, only `nection is not available` is left of it, followed by about 75 b's. At `-l 16K`, a
  record with 40 such fields had all 40 matches cut.
- A shorter TEXT suffers if a passage has it twice. With `upstream connection refused by peer` on each
  side of 100 dashes, between the same a's and b's, `-l 400` gives
  `…aaaupstream connection refu[122 chars omitted]nnection refused by peerbbb…`.

**3. Two runs at once can print a false warning about the temporary folder.**

    python3 -c "for _ in range(300): print('\"' + 'v' * 1100000 + '\"')" > big.log
    for n in 1 2; do logfit -l 40 --rejects r$n big.log > /dev/null & done; wait

- Right: no message. Nothing is rejected, and the ticket says that the messages are otherwise the same
  as without the option.
- Seen, in four tries of five: `The folder "/tmp/logfit-spool" should be private, but it's a link or
  is owned by another user, … so it's denied. Choose another folder, or chown it.` Both runs were one
  user's, and there was no link. No line went unsaved, even with eight runs at once.

### For the owner to decide

Each of these was seen. They look deliberate, or the program does report them.

- `cat rejects | logfit -l 40 --rejects rejects` feeds on its own output. A file of 6 MB grew until a
  size limit stopped it at 100 MB. It's an easy slip when running the rejects again, and README.md
  says that the input is refused as FILE, with no word on pipes.
- While another program holds a lock on FILE, as in `flock FILE logfit --rejects FILE`, each rejected
  line stalls the records for 10 seconds and isn't saved. Two lines took 20 s.
- If another program is busy appending to FILE with `>>`, lines fail with "it has changed since it was
  read". That was said of 11,427 lines of 20,000, though 3,965 of those were in FILE. None went without
  a message.
- If another user owns a folder named `logfit-spool` in a shared temporary folder, no line of over
  1 MiB can be saved until `TMPDIR` is changed. Each one is reported.

### Tried, with nothing found

- About 60,000 runs on random records against a new model, at limits on and just under what each rank
  needs. They had protected and ranked paths, stars, dotted names, `--keep` and records of megabytes.
  The counts, the rejections and the ranks that stay whole all agreed.
- 140,000 cuts of strings with escapes, surrogates and overlapping matches, some at the edge of the
  parser's window. All were exact and within the limit, and none panicked.
- 300,000 damaged lines against Python's parser. The same ones were rejected, and saved byte for byte.
- Time on records of up to 47 MB, with millions of values, 40 ranks, deep nesting or dense matches. The
  slowest took 11 s. Two million short records took 14 MB of memory.
- `--rejects` through links, `>(…)`, /dev/fd and standard error, with closed streams, a full disk, a
  limit on file size and a reader that has gone. Also appending the output to the input.
