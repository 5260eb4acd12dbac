# Notes

## Open questions
- **Who declares a field private?** The spec doesn't say. Here the daemon's operator, a service and
  an order all may, and none of them can unmask what another has declared.
- **Should a private value be masked where free text repeats it,** as in a message that quotes a
  phone number? Here only fields are masked. Declare `message` private if it can't be trusted.
- **Is "the next error" any error of the customer's?** Here it's the next one that matches the order.

## Rules that always hold
1. Ending one order never turns off detail that another still needs.
2. Detail doesn't stay on once the orders for it have expired, filled up, met their error or been
   canceled.
3. My case file gets the records that match my order, and no others.
4. The value of a private field never reaches the disk.
5. A service that connects, or connects again, gets the current instructions.
6. No case file is ever larger than its order's size limit.
7. A case file never says that a service was listening when it wasn't, even after a crash.
