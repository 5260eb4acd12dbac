# Notes

## Open questions
- Should an order that was placed with `--private card,phone`, before that was refused, now mask both?
  It resumes with that as one name, so it masks neither until it's canceled and placed again.
- Is a name that a logged body writes with an escape, such as `"t\u00e9l"` for `tél`, another spelling?
  It's taken to be, so its value isn't masked. Some JSON libraries write all accents that way.

## Rules that always hold
1. Ending one order never turns off detail that another still needs.
2. Detail doesn't stay on once the orders for it have expired, filled up, met their error or been
   canceled. An order for failed requests may wait one window after its error.
3. My case file gets the records that match my order, and no others. Rule 8 may narrow that.
4. Private fields, also in a body that's logged as a string, and a record's copies of its own secrets,
   are masked before they reach the disk. Masking changes nothing else.
5. A service that connects, or connects again, gets the current instructions.
6. No case file is ever larger than its order's size limit, whatever its counts of skipped lines.
7. A case file never says that a service was listening when it wasn't, even after a crash or across a
   jump of the date. README.md gives the limit for jumps of two seconds or less. A span never covers a
   matching line that `attach` hadn't yet sent or counted, whatever its standard input is.
8. With `--failed-requests`, a file gets a record only if it's an error, or an error of the same
   request was read less than a window from it. Within the limits that README.md gives, it gets every
   one, exactly once. Held records are masked, and fit the size limit, like any others.
9. What one order holds, files or drops never changes another's file.
10. A closing line names only a request that has an error in that same file.
11. A closed order stays closed after a restart.
12. A restart never destroys a whole line of a case, and nor does closing a file that has failed.

## Other rules
- An order that names no service reaches all of them, including those that connect later.
- The operator, a service and an order may each declare private names, and none of them can unmask
  what another has declared.
- A private name matches at any depth, in any ASCII case, and as any part of a dotted name. A
  service's names cover only its own records, and an order's only its own file, so a second order for
  the same customer gets that field unmasked.
- Masking doesn't find values of under five characters, other spellings, or copies in other records.
  A character is a Unicode code point, and strings are compared once their JSON escapes are read.
- In a logged body, a value has to be strict JSON to be complete. A number or a literal runs on through
  letters, digits, dots and signs, so `"phone":555-0100` loses the rest of its string.
- A body's names and values are found before any secret is masked. A value inside a longer copy of a
  secret gets just that copy's mask, and where the two only overlap, each gets its own.
- An order can't test a private field, since its file would give the value away. It's refused, or if
  a service declares the field later, the order doesn't reach that service. The tested value then
  stays in the file. The field of `--failed-requests` counts as tested.
- Customers and conditions are compared exactly, as text, so `502` matches `"502"` but not `502.0`.
- A level may be in any case. `warning` is warn, `critical` is fatal, and fatal counts as an error.
- "The next error" is the next one that matches the order.
- A line that doesn't fit ends the order, and no record is shortened. 256 bytes are kept for each
  listening service's ending. As many are kept for the closing line, or more if its request needs it.
- A record's request is the first nonempty string or number at the field, before masking. Requests are
  compared as text, across all services. `true`, `false` and `null` aren't requests.
- An error's held records are filed in the order read, just before it. Each keeps its `at`, so a
  file's times may be out of order. It counts for the span that it came in, even if that has ended, and
  changes no span's times.
- With `--failed-requests`, the closing line names the request of the file's last error that has one,
  as a string, however the order ends and across restarts and jumps. The name is never shortened.
  Masking leaves numbers alone, so a request that's a number is named even if it equals a secret.
- An error with no request can get `lost_until`, like any other.
- An order that's waiting to stop still holds other requests' records. They count in `list`, and can
  cause a `lost_until`.
- A window goes by the records' `at`, so a jump of the date that's too small to notice stretches or
  shrinks it. A record that's exactly a window from an error is outside it.
- If an order expires just when its wait after an error ends, it's closed as `expired`. So is one that
  would have expired first, if a restart or a jump of the date takes it past its expiry. In every other
  case they end the wait as `error_seen`.
- Expiry goes by the system's date, and runs on while the daemon is down. A record that's read after
  it isn't filed, and services are told within about a second.
- An entry's `at` is when the daemon read the line, so it's late if the daemon was held up. After 15
  seconds it drops the services, with what they had sent meanwhile.
- A span ends when the daemon sent a ping that the service is known to have answered. Pings go out
  every second, so it's usually up to a second short, and a record's `at` may lie after it. After a
  crash, it ends at the last such time that one of its records gives. If that leaves it empty, `show`
  gives its end as `unknown`.
- A jump of the date is noticed within a second, and before any order expires. Services are dropped
  with no message, and what they sent that hasn't been handled is lost. If the whole machine sleeps
  for over two seconds, that counts as a jump, since no service listened meanwhile.
- A quiet service's listening is written only at its ending. So while its span is open, and after a
  crash, `show` gives its end as `unknown`.
- For `attach`, a record is logged when it reaches standard input, where up to 16 MiB may be waiting.
  It can't see what the service or another program in the pipeline is still holding back. On a socket
  that keeps packets apart, each may have up to 1 MiB, and a line still needs its line break.
- Pongs answer pings in order. One that comes when no ping is unanswered is ignored.
- A service that's silent for 15 seconds is dropped.
- Placing and canceling are on the disk before they're confirmed. Records are synced every second.
- A restart cuts an open file at its first damaged line, so don't edit one. Closed files, and copies of
  what was cut, are never changed or removed.
- A copy takes the lowest number that's free, and doesn't count toward the size limit. It's only larger
  than that if someone else had made the case larger. A crash just before the cut can leave two the same.
- `show` finds copies by the order's id, and warns if it can't list the folder.
- A line is whole if a line break ends it. Closing a failed file makes a copy just as a restart does.
- A failed write ends that order, and so does a file that a restart can't read or finds locked. A
  file that's moved or removed fails at its next write, and the order stays open until then.
- Closing a failed file is tried at once, every 30 seconds and at shutdown, even if it's missing. Until
  that works, the next start would resume the order, and `cancel` says so.
- A file is a failed order's own if its first line gives that very order, so another daemon's order with
  the same id is left alone. If a restart couldn't take the order up, only the id is compared.
- A case file keeps the group that it was made with. Anyone who may place orders may cancel any.
- `attach` skips a line that the daemon would refuse, and says so on standard error within a minute.
  It gives up on a daemon that takes no input for 2 seconds. It drops its input whenever it has no
  instructions, and at its start it waits up to 2 seconds for them.
- While it has rules, `attach` also counts each such line to the daemon, in order with its records,
  and before its next pong or its exit. That leaves out blank lines, and sound JSON objects with no
  `customer`. Another customer's line counts, and so does any line of over 1 MiB.
- A count of skipped lines never ends an order. One that would take a span's total past 2^56 is
  refused like any mistake.
- `list` names a service once for each of its connections, with one total after the last.
- A file from before lines were counted shows 0 skipped, whatever was lost.
- A record can't repeat a name or nest over 100 deep, and its line is at most 1 MiB.
- There can be 256 open orders and 512 connected services. An order lasts up to 30 days, has a size
  limit of 4 KiB to 1 GiB and up to 32 conditions, and its request is at most 16 KiB. An order, a
  service and the operator may each declare 256 private names.
