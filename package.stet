stet 55 sha384:26ddffcae810c9e652173bd82c143449b901fbec22662ef3d37be99e9c436ea6b13803723d2f2c6d0cbd96cded67af8a

// All that this program may access. If its code needs more, stet check says what to add.
//
// - /dev/stdin and /dev/stdout are looked at so that --rejects can refuse the input and the output.
// - /dev/stderr is looked at to see whether it's the same pipe as --rejects. If so, runs take turns
//   by a lock on /dev/null (src/shared_pipe.stet).
// - /dev/full is the usual stand-in for a full disk, as in test/rejects.py. It's named because an
//   argument alone isn't enough to allow a device (`stet doc LONG-RUNNING.devices`).
limits src/main.stet
  may read args, /dev/stdin, /dev/stdout, /dev/stderr
  may edit $--rejects, $TMPDIR/logfit-spool, /tmp/logfit-spool, /dev/full, /dev/null
