# Notes
These are the rules that must always hold, and the others that neither SPEC.md nor README.md gives.
No question about the spec is open.

## Rules that always hold
1. Orders are independent. Ending one never turns off detail that another still needs, and what one
   holds, files or drops never changes another's file.
2. Detail doesn't stay on once the orders for it have expired, filled up, met their error or been
   canceled, and a closed order stays closed after a restart. An order for failed requests may wait
   one window after its error.
3. A service that connects, or connects again, gets the current instructions.
4. A case file gets the records that match its order, and no others. With `--failed-requests`, it gets
   one only if it's an error, or an error of the same request was read less than a window from it.
   Within the limits that README.md gives, it then gets every one, exactly once.
5. Private fields, also in a body that's logged as a string, and a record's copies of its own secrets,
   are masked before the record is held or reaches the disk. Masking changes nothing else.
6. No case file is ever larger than its order's size limit.
7. A case file never says that a service was listening when it wasn't, even after a crash or across a
   jump of the date of over two seconds. A span never covers a matching line that `attach` hadn't yet
   sent or counted, whatever its standard input is.
8. A closing line names only a request that has an error in that same file.
9. A restart never destroys a whole line of a case, and nor does closing a file that has failed. A
   line is whole if a line break ends it.

## Other rules

### Orders and matching
- An order that names no service reaches all of them, including those that connect later.
- Anyone who may place orders may cancel any of them.
- Customers and conditions are compared exactly, as text, so `502` matches `"502"` but not `502.0`.
- A record's level may be in any case. `warning` is warn, `critical` is fatal, and fatal counts as an
  error. The entry gives the level as it was understood, and the record keeps its own spelling.
- The error that an order stops after is the next one that matches it.
- Expiry runs on while the daemon is down. A record that's read after it isn't filed, and services are
  told within about a second.
- A line that doesn't fit ends the order, and no record or request's name is shortened. 256 bytes are
  kept for each listening service's ending, and at least as many for the closing line.

### Masking
- A service's private names cover only its own records, and an order's only its own file, so a second
  order for the same customer gets that field unmasked. Nobody can unmask what another has declared.
- An order can't test a private field, since its file would give the value away. It's refused, or if
  a service declares the field later, the order doesn't reach that service. The tested value then
  stays in the file. The field of `--failed-requests` counts as tested.
- A secret's characters are Unicode code points, and strings are compared once the record's JSON
  escapes are read.
- In a logged body, a value has to be strict JSON to be complete. A number or a literal runs on through
  letters, digits, dots and signs, so `"phone":555-0100` loses the rest of its string.
- A body's names and values are found before any secret is masked. Where a value and a copy of a secret
  overlap, the one that starts first is masked, and the other too if it reaches further. If they start
  together, the value counts as first.

### Failed requests
- Requests are compared as text, before masking. `true`, `false` and `null` aren't requests. One that's
  a number is named in the closing line even if it equals a secret.
- An error's held records are filed in the order read, just before it, so a file's times may be out of
  order. Each counts for the span that it came in, even if that has ended, and changes no span's times.
- A window goes by the records' `at`, so a jump of the date that's too small to notice stretches or
  shrinks it. A record that's exactly a window from an error is outside it.
- Any held record counts in `list` and can cause a `lost_until`, even while its order is waiting to stop
  for another request. Any error can get that `lost_until`, even one with no request.
- An order that's waiting to stop is closed as `expired` if its expiry comes no later than the end of
  the wait, and has been reached. Otherwise it's closed as `error_seen`, also when a restart or a jump
  of the date ends the wait early.

### Spans and time
- An entry's `at` is when the daemon read the line, so it's late if the daemon was held up.
- A service is dropped when the daemon has read nothing from it for 15 seconds. If it was the daemon that
  was held up, what the service had sent meanwhile is lost.
- Pings go out every second, and pongs answer them in order. A pong that comes when no ping is
  unanswered is ignored.
- A span ends when the daemon sent the last ping that the service is known to have answered. So it's
  usually up to a second short, and a record's `at` may lie after it.
- That time is written only with a record or at the span's ending. While a span is open, and after a
  crash, it goes as far as its records say. If that leaves it empty, as for a quiet service, `show`
  gives its end as `unknown`.
- A jump of the date is noticed within a second, and before any order expires. Services are dropped
  with no message, and what they sent that hasn't been handled is lost. If the whole machine sleeps
  for over two seconds, that counts as a jump, since no service listened meanwhile.

### `attach` and skipped lines
- For `attach`, a record is logged when it reaches standard input, where up to 16 MiB may be waiting.
  It can't see what the service or another program in the pipeline is still holding back. On a socket
  that keeps packets apart, each may have up to 1 MiB, and a line still needs its line break.
- `attach` drops its input whenever it has no instructions, and at its start it waits up to 2 seconds
  for them. It gives up on a daemon that takes no input for 2 seconds.
- `attach` skips a line that the daemon would refuse, and says so on standard error within a minute.
  While it has rules, it also counts each such line to the daemon, in order with its records, and before
  its next pong or its exit. That leaves out blank lines, and sound JSON objects with no `customer`.
  Another customer's line counts, and so does any line of over 1 MiB.
- A count that would take a span's total of skipped lines past 2^56 is refused like any mistake.
- `list` names a service once for each of its connections, with one total after the last.
- A file from before lines were counted shows 0 skipped, whatever was lost.

### Files
- Placing and canceling are on the disk before they're confirmed. Records are synced every second.
- A case file keeps the group that it was made with. Closed files and offcuts are never changed or removed.
- A failed write ends that order, and so does a file that a restart can't read or finds locked. A file
  that's removed fails at its next write, as a moved one does.
- Closing a failed file is tried at once, every 30 seconds and at shutdown, even if it's missing. It
  saves an offcut just as a restart does.
- A file is a failed order's own if its first line gives that very order, so another daemon's order with
  the same id is left alone. If a restart couldn't take the order up, only the id is compared.
- An offcut takes the lowest number that's free, and doesn't count toward the size limit. It's only larger
  than that if someone else had made the case larger. A crash just before the cut can leave two the same.
- `show` finds offcuts by the order's id, names them in the order of their numbers, and warns if it
  can't list the folder.

### Limits
- A record can't repeat a name or nest over 100 deep, and its line is at most 1 MiB.
- There can be 256 open orders and 512 connected services.
- An order lasts up to 30 days, and has a size limit of 4 KiB to 1 GiB and up to 32 conditions. The
  line that places it is at most 16 KiB.
- An order, a service and the operator may each declare 256 private names.
