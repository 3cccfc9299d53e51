# Notes

## Rules that must always hold

1. No part of a voucher is sent before it's recorded as served to that winner. From then on its prize and time served never change, so it never goes to another winner, even after it's replaced or its prize is cancelled.
2. A prize has at most five vouchers. Unless it has lapsed or is cancelled, they add up to its exact value, at the values that their batches were given. That holds before and after every swap.
3. Uploading identical bytes again never increases the stock.
4. A winner only gets vouchers that they can spend: in their currency and region, and with time left.
5. A prize that's registered twice is only paid once.
6. A winner only loses a voucher by a lapse or a cancellation, or for substitutes of the same value. A prize can't lapse before its deadline, or once they've begun a download.
7. Only its winner's key can read a voucher, and only its sponsor's can see its records. Sending terms that are refused tells a sponsor nothing about which files another sponsor has.
8. A key is for one sponsor or one prize, and only the newest works. Only the operator issues a sponsor's, and only the game a winner's.
9. A prize is paid whenever five or fewer suitable vouchers add up to it, and by the best such combination. So is a swap's missing value, with the room that the prize has left.
10. A download that's resumed from any byte with its ETag gives exactly the rest of the file. Without the ETag it gives the whole file.
11. Only its sponsor withdraws a voucher, and only the operator replaces one. One that was listed as withdrawn or pending is never put in a prize again, and a withdrawn one is never sent, even in a race with a download.
12. Only the game cancels a prize, and no other prize changes when it does. The prize stays cancelled and never gains a voucher, and a download that's asked for after the cancellation was answered gets none of the file.
13. A currency that's within 100 values never goes past them, whatever is cancelled, lapses or is swapped.
14. Full memory never stops a sponsor withdrawing a batch of any size. Once a prize is accepted, it never stops the winner getting a key and their vouchers, or the prize lapsing or being cancelled.

## Other rules

### Uploads

- An upload is accepted or refused as a whole. It's refused if a part isn't a file, a file is empty, or a file's name is over 255 bytes.
- An upload with any file that isn't already the sponsor's own is refused if its vouchers would expire too soon to be given (`expires_too_soon`), or would be a 101st different value in their currency, among all sponsors (`too_many_values`). That limit keeps the search quick.
- A value counts while any voucher of it is in stock or could come back, which includes a claimed prize's unserved vouchers. It stops once they've all expired, are pending or withdrawn, or have been served. Data from an earlier build may have over 100 values, and then takes no new one until there are under 100.
- A sponsor can store a million files and 100 GiB in all, including those that have been served, withdrawn or replaced. Past that, an upload gets 507 `too_many_files` or 403 `over_quota`.
- Bytes that another sponsor uploaded first stay that sponsor's, and the second isn't told whose they are.
- A voucher counts as expired from 00:00 UTC on its expiry date.
- Currencies and regions are codes in capitals, and have to match exactly, so `US` doesn't cover `US-CA`. A batch has at most 250 regions, of up to 8 characters each.

### Prizes and callers

- A sponsor's name and a prize's id are 1 to 64 letters, digits, hyphens or underscores. Sponsors see prize ids, but not winners' names.
- A prize that can't be paid gets 409, even when memory is full. It isn't saved, so its id is still free. A lapsed prize's id isn't.
- A prize's deadlines are fixed when it's registered, so new settings only affect later prizes. They run while the service is down.
- A prize that's past its deadline lapses when a withdrawal or a cancellation reaches it, and takes no substitute.
- The game can still issue a key for a cancelled prize.
- When memory is full, a sponsor's key can still be replaced, and a prize repeated.
- One prize may mix sponsors. They share the 100 values and the memory, so one can use up either. They may learn that those are full, or what the choice or the swapping of their own vouchers hints at.
- The game and the operator are fully trusted. The game can issue itself any winner's key, and the operator any sponsor's.

### Downloads

- A download counts as served even if it gets a 304, a 412 or a 416, or the connection drops before the first byte. A HEAD is refused, and doesn't count.
- One range, with the ETag in `If-Range` or `If-Match`, gets 206, or 416 if it starts at or past the end. Several ranges, a malformed one or an `If-Range` that doesn't match get the whole file.
- A voucher whose file is lost, or is small (up to 64 KiB) and damaged, gets 503. A large one's download may begin, and is then cut off before the damage. Either counts as served, so the operator can replace it.
- A claimed prize can be downloaded again at any time, even after its vouchers expire.
- A download that has begun when its prize is cancelled may run to its end, but can't be resumed. One that races the cancellation may count as served, and still get 410.

### Withdrawals

- A withdrawal's body can be 1 MiB, and a larger one gets 413. An id may repeat, and counts toward the 1,000 each time.
- A prize's named, unserved vouchers are swapped together or not at all. Prizes go oldest first, then by id, and no voucher that the request names is a substitute.
- A substitute lasts at least as long as its prize was promised, even if the settings have been shortened since.
- A withdrawal takes effect on all its vouchers at once, but its swaps are saved at most 100, or about 100 ms of work, at a time. If a long one is cut short, the rest stay pending until they're named again.
- A pending voucher that a request doesn't name stays in its prize, and counts toward the five. New stock doesn't swap it by itself. Once it's downloaded it's `served`, and no longer pending.
- A withdrawn voucher's record shows no prize, even if it was swapped out of one.
- A mispriced voucher can only be withdrawn. Its bytes are still a duplicate after that, so the sponsor has to issue a new code.
