# Reviews

## 2027-01-09, of 0980fe6

I found two bugs. Neither breaks the spec's three rules.

### What I tried

All of this was on the built server, and was right except as listed further down.
- **Input:** odd file names, dates, values and ids, 1,000 and 1,001 files, 250 regions, the same bytes twice, each kind of range, wrong callers, and repeats with an `Idempotency-Key`.
- **Races:** twelve callers uploading, registering, downloading, withdrawing, replacing and cancelling, for 108,000 such requests, with a `kill -9` every ten seconds. No file reached two winners, none was sent after its withdrawal or cancellation was answered, and prizes and reports added up.
- **Files:** vouchers that were altered, cut short, removed, or replaced by another or a link, and a second server on the same folder. No wrong byte got through as a whole download. Damage in the middle of a 5 MiB file cuts the download off there, where NOTES.md says 503.
- **Full memory:** 3,000 keys and downloads, 100 replacements, 1,500 cancellations, 91 lapses of up to 250 regions each, and a restart.
- **Size:** 400,000 vouchers reconcile in 0.2 s. I didn't reach the quota of a million, or fill a real disk.

### Bugs

**1. With memory full, a withdrawal that needs many swaps is refused whole, and the leaked vouchers are still given out.**
- Input: start with `STET_MEMORY=512M`. acme uploads a batch of 50 at 1000, and 50 prizes of 1000 take them. bolt uploads 250 at 200. Fill the memory as test/run.stet does, with uploads and then sponsors' keys, until both get 507. acme sends `POST /batches/:id/withdraw` with `{"all": true}`.
- Right answer: 200, with all 50 `withdrawn`. NOTES.md says that when memory is full "vouchers can still be withdrawn and replaced".
- What it did: 507 `memory`, "there's no room to save it". None was withdrawn or made pending, and a winner then downloaded one of them. It's the same at 128M. Five such prizes work.
- At 128M, it also refuses one-for-one swaps in 500, 700 or 1,000 prizes, with a different message, "the service's memory is full". README.md says to send it again, and repeating one of 1,000 got the same 507. It refused 1,000 prizes with no substitutes at all too, in one of two runs. 300 prizes work, and at 512M so do 1,000.

**2. A withdrawal from 1,000 prizes takes over two minutes, on a stock that's within the limits.**
- Input: acme uploads 1,000 at 25000, and 1,000 prizes of 25000 take them. For each of the 99 values 100, 200, … 9900, bolt uploads six batches of ten, each expiring on a random day from 60 to 400 days ahead. acme withdraws its whole batch.
- Right answer: the same reply, in seconds. README.md gives 0.1 to 1 s, and 8 s for "a stock of 99 values that was chosen to be slow". Until its swap is reached, each leaked voucher stays in its prize.
- What it did: 200 with all 1,000 `withdrawn`, after 136 s, and after 148 s in a second run. Other writers waited 0.24 s at most. With 20 values it took 0.7 s.

### For the owner to decide

README.md or NOTES.md names each of these but the last two. I saw each happen.
- **Cancellations can take a currency past its 100 values, and then break rule 9.** It's worse than NOTES.md says. I made 100 prizes, each of a voucher at 1 and four new values from 1000 up, had each winner download the 1, and cancelled them. After 50 cancellations (200 values), a prize took 2.3 s. After 75 (300 values), a prize of 5740 that the stock could pay got 422 `over_cpu`. After 100, withdrawing two reserved vouchers of 5990 took 74 s, and a winner's first download in another currency waited 38 s behind it.
- **Restoring an older copy of the data gives a served voucher to a second winner,** and nothing warns of it.
- **A sponsor can find another's short code, and the wrong guesses are paid out.** One upload of `0000` to `0999` showed that `0815` was a duplicate. The other 999 became stock, and the next winner got the worthless `0000`.
- **One sponsor can shut the others out of a currency.** After 100 one-file uploads of different values, for a made-up region, another sponsor's real batch got 409 `too_many_values`.
- **A pending voucher is still served after a substitute arrives,** unless its sponsor names it again. So a winner can get a code that's known to have leaked.
- **A journal that has lost its end opens without a warning.** I cut `data/state.0` inside its last record, a download, and the voucher was unserved again and its prize `reserved`, so it could lapse back to stock. The store can't tell that from a crash. It's the same risk as a restore, for a copy that's cut short.
- **A registration that's repeated with the same `Idempotency-Key` gets its first reply,** even after a cancellation: 201, `reserved` and the old vouchers. That's the library's rule for that header, but the ticket says 200 and the cancelled prize. Nothing is reserved again.

## 2027-01-09, of 220a029

This looks where the review above didn't. The code hasn't changed since, so its bugs still stand. I found two more, both with memory full. Neither breaks the spec's three rules.

### What I tried

All of this was on the built server, and was right except as listed further down.
- **Memory filled by prizes,** as a game would fill it, and not by sponsors' keys. With it full, 49,000 cancellations worked, as did downloads by winners who had a key, replacing a key, and replacing a voucher.
- **A model of my own,** with a search of every subset and many ties: 21,000 registrations, 3,900 swaps and 3,600 replacements, among downloads and cancellations. Every choice and total matched.
- **Old data,** written by 8abaf29 and 54198ea. It opens, and its prizes can be downloaded, swapped, replaced and cancelled. The old builds then refuse it, as README.md says.
- **Real deadlines,** after a stop and with changed settings: a second download, a swap, a replacement and a cancellation. 50,000 overdue prizes lapsed within 10 s of a start.
- **Size:** a million vouchers reconcile in 0.5 s and start in 7 s, and the quota is exact at its edge, before and after a crash. 75,000 batches of 250 regions reconcile in 0.7 s.
- **The disk:** writes that fail (by a limit on file size, not a real full disk), a journal that's missing, cut or altered after a clean stop, and folders that are missing or reached through a link. No voucher was sent without being saved as served.
- **Changes during a job:** a new key, SIGTERM, cancellations and repeats during a long withdrawal, a new key or a cancellation during a slow download, and one winner holding 1,000 downloads open.
- **Input:** forms that are cut short, nested or encoded, files that resemble a boundary, repeated parameters, dates up to 9999, odd withdrawal bodies, another sponsor's cursor, and proxies' and browsers' headers.

### Bugs

**1. With memory full, most registered winners can be refused a key, and their prizes then lapse.**
- Input: start with `STET_MEMORY=128M`. acme uploads batches of 1,000 at 1000 until it gets 507, which is after about 110. The game registers prizes of 1000 until it gets 507, which is after about 47,000. It then sends `POST /prizes/:id/key` for each, as it would if it asked for a key when a winner came to collect, and each winner downloads.
- Right answer: 201 for each. NOTES.md says that when memory is full, "a registered winner can still be given a key and download".
- What it did: after about 9,000 keys, nearly all got 507 `memory`. That was 33,685 of 46,580 winners, and at 512M it was 95,454 of 147,693. In a run with `CLAIM_HOURS=1`, I asked three more times during the hour, and **35,063 of 47,345 prizes lapsed without their winners ever getting a key.**
- A restart let 13,000 more through, and a second one 6,000. If the game gets each key as it registers the prize, every winner can download.

**2. In that same state, an untouched prize of many regions doesn't lapse, and its stock stays tied up.**
- Input: bolt uploads 100 batches of one file, each for 250 regions, and 100 prizes take them. Fill the memory and ask for keys as in bug 1, and let those 100 prizes' deadlines pass while no later prize is due.
- Right answer: all 100 are `lapsed`, and bolt has 100 available. SPEC.md says that "untouched reservations return to stock", and NOTES.md makes no exception for full memory.
- What it did: seven minutes after the deadline, 65 were still `reserved`, both to the game and in bolt's reconciliation, and none had lapsed in the last five minutes. Only the log says so: "lapses is stuck at row …: memory is full". Of 100 prizes with 30 regions, 39 were late, by under two minutes. Those with one region were on time.
- For that run, a scratch build registered the prizes with a five-minute deadline, and the committed build did the rest. On the committed build alone, over a real hour, the log showed such prizes stuck too, and they went through once thousands of others were lapsing. Cancelling an overdue one lapses it. With memory full but no keys asked for afterward, all lapse on time, which may be why the last review didn't see this.

**The last review's bug 1 needs no prizes or swaps.** At 128M, with memory filled by prizes, withdrawing a batch of 1,000 that were all in stock got 507 "the service's memory is full", in three of four runs. The fourth was just after a restart.

### For the owner to decide

- **A withdrawal can get 401 and still have taken effect.** I replaced acme's key during a long one, as an operator might after a leak. It got 401 `key_revoked`, with 12 vouchers swapped and 188 left in their prizes, where winners can still download them. NOTES.md allows for one that's cut short, but README.md only says to send it again after a 5xx or no reply. Sending it again with the new key finished it.
- **The server starts without its vouchers' files, and gives no warning.** With `data/blobs` moved away, `/healthz` said `ok` and a new prize got 201. A download got 503, which counts as served, so that voucher can't return to stock. It worked once the folder was back.
