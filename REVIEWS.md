# Reviews

## 2027-01-08, of 9a34947
One small bug was found. Nothing was found wrong with the closing line's `request`.

### Tried, on the built program
- Odd records: a BOM, CRLF, Latin-1, lone surrogates, control characters, huge numbers, repeated names,
  depths of 97 to 101, 100,000 fields, text that looks like a closing line, and a case file fed to `attach`.
- The closing request: the ticket's cases 1, 5 and 6, names of 171 to 173 bytes, long ones near a 4K
  limit, one of 100 KB across restarts, and a write that fails at a limit on file size.
- Five services for 70 seconds, through kills, restarts, stalls and other orders coming and going. Each
  of the 854,000 lines that were logged inside a span was filed once, masked. No record was filed outside its window.
- `attach` leaving a busy or stopped daemon, 50 places and 20 cancels at once, and 256 orders with 512 services.
- An open file that's emptied, cut, added to, replaced, linked, moved or removed. `show` on pipes, links and cut files.
- 1 GiB of errors with no request after the first. A restart and `show` took 9 seconds each, and named it.
- Not tried: a jump of the date, a power failure, and callers who are other users.

### Bug: an order comes back after `cancel` has said that it isn't open
It takes an open file that's moved away and then put back. With `serve --dir run` running:

```sh
tmp/main place --dir run --customer acme --for 1h --max-size 10M
mv run/cases/1.jsonl away
echo '{"customer":"acme","level":"debug"}' | tmp/main attach labels --dir run; sleep 1
mv away run/cases/1.jsonl
tmp/main cancel 1 --dir run
# Wait over a minute, stop the daemon with SIGTERM, and start it again.
tmp/main list --dir run
```

**Right:** the order stays off, or `cancel` warns that a restart may bring it back. NOTES.md says that
a moved file fails at its next write, that closing a failed file is tried every minute and at shutdown,
and that "until that works, the next start would resume the order, and `cancel` says so".

**Seen:** the daemon logs that order 1 is ended, and `cancel` says only `order 1 isn't open`. The file
gets no closing line, after a minute or at shutdown. After the restart, order 1 is open again, services
are told to send acme's detail, and it's filed.

### For the owner to decide
These follow README.md and NOTES.md, or aren't covered by them, but could hurt a user.

1. **Private headers can hide the whole request.** With `--private headers`, an error with
   `"request":"req-8f3a","headers":{"x-request-id":"req-8f3a"}` closes with `"request":"[masked]"`.
   A script would copy that into the ticket, and the real id is nowhere in the file.
2. **A private field inside a logged body reaches the disk.** With `--private card`,
   `"body":"{\"card\":\"4111111111111111\"}"` is filed as it is, since it's a string and not a field.
3. **A secret that's a number can be named.** With `--private phone`, an error with
   `"request":5550100,"phone":5550100` closes with `"request":"5550100"`.
4. **An error just after a restart looks whole.** Its held records are gone, but it has no `lost_until`,
   and `show` has no `errors cut short`. Only the break between the spans hints at it.
5. **Listening alone can fill a small order.** With 25 services, an 8K order closed as `size_limit` at
   once, with no record and 5,593 bytes.
6. **A hard limit of 1,024 open files is too few** for 256 orders and 512 services, which took 1,292.
   Under it, a `cancel` waited 15 seconds, until silent services were dropped. README.md gives no such limit.
7. **`show` ignores what follows a closing line.** For two case files joined by `cat`, it gives only the
   first, with no warning.
