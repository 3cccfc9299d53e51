# Reviews

## 2027-01-09, of 0980fe6

I found two bugs. Neither breaks the spec's three rules.

### What I tried

All of this was on the built server, and was right except as listed further down.
- **Input:** odd file names, dates, values and ids, 1,000 and 1,001 files, 250 regions, the same bytes twice, each kind of range, wrong callers, and repeats with an `Idempotency-Key`.
- **Races:** twelve callers uploading, registering, downloading, withdrawing, replacing and cancelling, for 108,000 such requests, with a `kill -9` every ten seconds. No file reached two winners, none was sent after its withdrawal or cancellation was answered, and prizes and reports added up.
- **Files:** vouchers that were altered, cut short, removed, or replaced by another or a link, and a second server on the same folder. No wrong byte got through as a whole download. Damage in the middle of a 5 MiB file cuts the download off there, where NOTES.md says 503.
- **Full memory:** 3,000 keys and downloads, 100 replacements, 1,500 cancellations, 91 lapses of up to 250 regions each, and a restart.
- **Size:** 400,000 vouchers reconcile in 0.2 s. I didn't reach the quota of a million, or fill a real disk.

### Bugs

**1. With memory full, a withdrawal that needs many swaps is refused whole, and the leaked vouchers are still given out.**
- Input: start with `STET_MEMORY=512M`. acme uploads a batch of 50 at 1000, and 50 prizes of 1000 take them. bolt uploads 250 at 200. Fill the memory as test/run.stet does, with uploads and then sponsors' keys, until both get 507. acme sends `POST /batches/:id/withdraw` with `{"all": true}`.
- Right answer: 200, with all 50 `withdrawn`. NOTES.md says that when memory is full "vouchers can still be withdrawn and replaced".
- What it did: 507 `memory`, "there's no room to save it". None was withdrawn or made pending, and a winner then downloaded one of them. It's the same at 128M. Five such prizes work.
- At 128M, it also refuses one-for-one swaps in 500, 700 or 1,000 prizes, with a different message, "the service's memory is full". README.md says to send it again, and repeating one of 1,000 got the same 507. It refused 1,000 prizes with no substitutes at all too, in one of two runs. 300 prizes work, and at 512M so do 1,000.

**2. A withdrawal from 1,000 prizes takes over two minutes, on a stock that's within the limits.**
- Input: acme uploads 1,000 at 25000, and 1,000 prizes of 25000 take them. For each of the 99 values 100, 200, … 9900, bolt uploads six batches of ten, each expiring on a random day from 60 to 400 days ahead. acme withdraws its whole batch.
- Right answer: the same reply, in seconds. README.md gives 0.1 to 1 s, and 8 s for "a stock of 99 values that was chosen to be slow". Until its swap is reached, each leaked voucher stays in its prize.
- What it did: 200 with all 1,000 `withdrawn`, after 136 s, and after 148 s in a second run. Other writers waited 0.24 s at most. With 20 values it took 0.7 s.

### For the owner to decide

README.md or NOTES.md names each of these but the last two. I saw each happen.
- **Cancellations can take a currency past its 100 values, and then break rule 9.** It's worse than NOTES.md says. I made 100 prizes, each of a voucher at 1 and four new values from 1000 up, had each winner download the 1, and cancelled them. After 50 cancellations (200 values), a prize took 2.3 s. After 75 (300 values), a prize of 5740 that the stock could pay got 422 `over_cpu`. After 100, withdrawing two reserved vouchers of 5990 took 74 s, and a winner's first download in another currency waited 38 s behind it.
- **Restoring an older copy of the data gives a served voucher to a second winner,** and nothing warns of it.
- **A sponsor can find another's short code, and the wrong guesses are paid out.** One upload of `0000` to `0999` showed that `0815` was a duplicate. The other 999 became stock, and the next winner got the worthless `0000`.
- **One sponsor can shut the others out of a currency.** After 100 one-file uploads of different values, for a made-up region, another sponsor's real batch got 409 `too_many_values`.
- **A pending voucher is still served after a substitute arrives,** unless its sponsor names it again. So a winner can get a code that's known to have leaked.
- **A journal that has lost its end opens without a warning.** I cut `data/state.0` inside its last record, a download, and the voucher was unserved again and its prize `reserved`, so it could lapse back to stock. The store can't tell that from a crash. It's the same risk as a restore, for a copy that's cut short.
- **A registration that's repeated with the same `Idempotency-Key` gets its first reply,** even after a cancellation: 201, `reserved` and the old vouchers. That's the library's rule for that header, but the ticket says 200 and the cancelled prize. Nothing is reserved again.
