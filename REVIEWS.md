# Reviews

## 2027-01-08, of 9a34947
One small bug was found. Nothing was found wrong with the closing line's `request`.

### Tried, on the built program
- Odd records: a BOM, CRLF, Latin-1, lone surrogates, control characters, huge numbers, repeated names,
  depths of 97 to 101, 100,000 fields, text that looks like a closing line, and a case file fed to `attach`.
- The closing request: the ticket's cases 1, 5 and 6, names of 171 to 173 bytes, long ones near a 4K
  limit, one of 100 KB across restarts, and a write that fails at a limit on file size.
- Five services for 70 seconds, through kills, restarts, stalls and other orders coming and going. Each
  of the 854,000 lines that were logged inside a span was filed once, masked. No record was filed outside its window.
- `attach` leaving a busy or stopped daemon, 50 places and 20 cancels at once, and 256 orders with 512 services.
- An open file that's emptied, cut, added to, replaced, linked, moved or removed. `show` on pipes, links and cut files.
- 1 GiB of errors with no request after the first. A restart and `show` took 9 seconds each, and named it.
- Not tried: a jump of the date, a power failure, and callers who are other users.

### Bug: an order comes back after `cancel` has said that it isn't open
It takes an open file that's moved away and then put back. With `serve --dir run` running:

```sh
tmp/main place --dir run --customer acme --for 1h --max-size 10M
mv run/cases/1.jsonl away
echo '{"customer":"acme","level":"debug"}' | tmp/main attach labels --dir run; sleep 1
mv away run/cases/1.jsonl
tmp/main cancel 1 --dir run
# Wait over a minute, stop the daemon with SIGTERM, and start it again.
tmp/main list --dir run
```

**Right:** the order stays off, or `cancel` warns that a restart may bring it back. NOTES.md says that
a moved file fails at its next write, that closing a failed file is tried every minute and at shutdown,
and that "until that works, the next start would resume the order, and `cancel` says so".

**Seen:** the daemon logs that order 1 is ended, and `cancel` says only `order 1 isn't open`. The file
gets no closing line, after a minute or at shutdown. After the restart, order 1 is open again, services
are told to send acme's detail, and it's filed.

### For the owner to decide
These follow README.md and NOTES.md, or aren't covered by them, but could hurt a user.

1. **Private headers can hide the whole request.** With `--private headers`, an error with
   `"request":"req-8f3a","headers":{"x-request-id":"req-8f3a"}` closes with `"request":"[masked]"`.
   A script would copy that into the ticket, and the real id is nowhere in the file.
2. **A private field inside a logged body reaches the disk.** With `--private card`,
   `"body":"{\"card\":\"4111111111111111\"}"` is filed as it is, since it's a string and not a field.
3. **A secret that's a number can be named.** With `--private phone`, an error with
   `"request":5550100,"phone":5550100` closes with `"request":"5550100"`.
4. **An error just after a restart looks whole.** Its held records are gone, but it has no `lost_until`,
   and `show` has no `errors cut short`. Only the break between the spans hints at it.
5. **Listening alone can fill a small order.** With 25 services, an 8K order closed as `size_limit` at
   once, with no record and 5,593 bytes.
6. **A hard limit of 1,024 open files is too few** for 256 orders and 512 services, which took 1,292.
   Under it, a `cancel` waited 15 seconds, until silent services were dropped. README.md gives no such limit.
7. **`show` ignores what follows a closing line.** For two case files joined by `cat`, it gives only the
   first, with no warning.

## 2027-01-08, of d6e7938
A second review of the same code, which looked where the first didn't. One more small bug was found.
The bug above is still there.

### Tried, on the built program
- 2,652 random orders against a new model in Python, with conditions, private names, failed requests,
  stops, small limits, kills and restarts. All 56,150 filed records and every closing request agreed.
- Open and closed files from three earlier versions, and their `attach` and `list` with today's daemon.
- `attach` on a pipe, a file, a terminal and two kinds of socket, and with large instructions behind a ping.
- Odd options and folder names, closed standard streams, `nohup`, a removed lock file, and 576 callers
  who never hang up. `chmod`, `touch` and backups of an open file.
- A restart and `show` with a million spans, and a restart with the deepest records and with one that
  masking doubles to 2 MiB.
- 500 services flooding four orders. Expiry was told within about a second, and `cancel` took 3 seconds.
  With 100 flooding `attach` processes crowding the same four cores, those rose to 8 and 13 seconds.
- Only on the simulated machine: a jump of the date while the daemon is down, a jump and back, and
  power failures around a cancel.
- Not tried: callers who are other users, and a real jump of the date or power failure.

### Bug: on a terminal, `attach` lets a span cover lines that it hasn't sent
It takes a backlog on a standard input that's a terminal or a `SOCK_SEQPACKET` socket. With
`serve --dir run` running:

```sh
tmp/main place --dir run --customer acme --for 1h --max-size 4K
python3 - <<'END'
import datetime, os, pty, signal, subprocess, time
write, read = pty.openpty()
attach = subprocess.Popen("tmp/main attach labels --dir run".split(), stdin=read)
time.sleep(2)
attach.send_signal(signal.SIGSTOP)
time.sleep(0.1)
for n in range(50):
    os.write(write, b'{"customer":"acme","level":"debug","n":%d}\n' % n)
print("all logged by", datetime.datetime.now(datetime.timezone.utc))
time.sleep(4)
attach.send_signal(signal.SIGCONT)
time.sleep(1)
attach.kill()
END
tmp/main show run/cases/1.jsonl
```

**Right:** only 21 of the 50 records fit, so the span ends before they were logged, as it does when the
input is a pipe. README.md says that `attach` "has to send or count what's been logged before it answers
a ping", and NOTES.md that a record is logged when it reaches standard input.

**Seen:** the span ends most of a second after all 50 were logged, with 21 records and 0 skipped. So 29
are missing from a time that the file says it covers. With a stand-in for the daemon, the pong came
after 2 of the 50 waiting lines, every time.

### For the owner to decide
These follow README.md and NOTES.md, or aren't covered by them, but could hurt a user. The numbers go on
from the list above.

8. **`--private card,phone` masks neither field.** It's accepted as one name, and both values reach the
   disk with no warning. `--service labels,rates` is refused, and so is a private name with a dot.
9. **A condition can give a secret away.** With `--private phone`, `--where contact=555-0100` is
   accepted. A record with that value in both fields is filed with both masked, below an order that spells it out.
10. **Two common shapes aren't masked.** With a private `"phone":"555-0100"`, both `"seen":{"555-0100":1}`
    and `"params":[{"name":"phone","value":"555-0777"}]` are filed as they are.
11. **One damaged byte can lose an open file's records for good.** With one in the third of 1,003 lines, a
    restart cut off all 1,000 records and kept no copy. Only the daemon's log says so. `show` gives 0
    records and `not_recorded`, as after any crash.
12. **Nothing says why a private name keeps an order from a service.** An order with `--where route=/x`
    and no `--service` leaves out a service that later connects with `--private route`, and neither `list`
    nor `show` mentions it. After a restart with `serve --private route`, it stays open and reaches nobody.
13. **One service can block most orders.** While `attach crm --private customer` is connected, an order
    with no `--service` is refused as `customer is private`, which doesn't name the service.
14. **`touch` can end an order.** On an open file, between a restart and its next write, it closes the order
    as `write_failed`. On the file of an order that was just placed, it does no harm.
