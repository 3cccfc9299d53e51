# Prize Files Given Once

This is an HTTP service for an agency whose promotional games pay out in voucher files. Each file is worth money to whoever opens it first, so it must only ever reach one winner.

Sponsors upload vouchers in batches, and the game server registers winners. The service reserves vouchers that are worth exactly each prize, and the winner downloads them. An untouched reservation returns to stock, and a voucher that may have been seen never does. A voucher that has leaked or is damaged can be swapped for others of the same value, and the game can cancel a prize that was a mistake or a cheat.

## A prize from start to finish

Run this in a shell, from the project's folder. Besides Stet, it needs curl, openssl and python3.

```sh
# Build the server, and start it in an empty folder.
stet build
program=$PWD/tmp/main
cd "$(mktemp -d)"
export OPERATOR_TOKEN=$(openssl rand -hex 16) GAME_TOKEN=$(openssl rand -hex 16)
"$program" > server.log 2>&1 &
api=http://127.0.0.1:8080
curl -s --retry 5 --retry-connrefused -o /dev/null $api/healthz

call() { key=$1; shift; curl -sS -w '\n' -H "Authorization: Bearer $key" "$@"; }
field() { python3 -c "import json, sys; print(json.load(sys.stdin)$1)"; }

# The operator lets a sponsor in, who uploads two vouchers of 10.00 euros.
sponsor=$(call $OPERATOR_TOKEN -X POST $api/sponsors/acme/key | field '["key"]')
echo CODE-ONE > one.txt; echo CODE-TWO > two.txt
call $sponsor -F file=@one.txt -F file=@two.txt \
  "$api/batches?value=1000&currency=EUR&region=DE&region=AT&expires=2099-01-01"

# The game server registers a winner, and gets a key to pass on to them.
call $GAME_TOKEN -X PUT $api/prizes/spin-1 -H 'Content-Type: application/json' \
  -d '{"winner": "ann", "value": 2000, "currency": "EUR", "region": "DE"}'
winner=$(call $GAME_TOKEN -X POST $api/prizes/spin-1/key | field '["key"]')

# The winner downloads a voucher, and then resumes from its sixth byte.
voucher=$(call $winner $api/my/prize | field '["vouchers"][0]["id"]')
call $winner --etag-save etag.txt $api/my/vouchers/$voucher
call $winner -H "If-Range: $(cat etag.txt)" -r 5- $api/my/vouchers/$voucher

# The sponsor sees one voucher as served, and the other as owed. Then stop the server.
call $sponsor $api/reconciliation
kill $!
```

The first download prints `CODE-ONE`, and the resumed one prints `ONE`.

## Running it for real

The server reads these settings from its environment.

| Setting | Default | Meaning |
|-|-|-|
| `OPERATOR_TOKEN`, `GAME_TOKEN` | required | The bearer tokens of the agency's operator and of the game server |
| `CLAIM_HOURS` | 72 | How long a winner has to begin a download |
| `SPEND_DAYS` | 14 | How long after that deadline their vouchers have to last |
| `HOST`, `PORT`, `DATA` | 127.0.0.1, 8080, data | Where it listens, and the folder for its data |

It speaks plain HTTP, so put it behind a proxy that has TLS. It keeps its records in memory as well as on disk, and "Memory" below says how many fit.

The data folder needs care:
- It holds the vouchers unencrypted.
- **Restoring an older copy forgets what was served or withdrawn since,** so its stock is no longer safe to give out. A copy that's cut short is as unsafe as an older one.
- The server starts without its vouchers' files, and a download that then fails counts as served. So check that a copy has those files too.
- Once a voucher has been withdrawn, made pending or replaced, or a prize cancelled, a build from before those features won't open the folder.

## Routes

Callers send their token or key as `Authorization: Bearer …`.

| Caller | Route | What it does |
|-|-|-|
| Operator | `POST /sponsors/:name/key` | Issues a sponsor's key, and ends their last one |
| Operator | `POST /prizes/:id/vouchers/:voucher/replace` | Swaps a served voucher out of its prize, and shows the prize. Gets 409 `out_of_stock`, `not_served` or `cancelled` if it can't. Safe to repeat |
| Sponsor | `POST /batches?value=&currency=&region=&expires=` | Uploads a form of files. Lists those `added`, and the `duplicates` of any bytes uploaded before. Safe to repeat |
| Sponsor | `POST /batches/:id/withdraw` | Takes `{"all": true}`, or `{"vouchers": [ids]}` with 1 to 1,000 ids. Lists each as `withdrawn`, `pending` or `served`. Safe to repeat |
| Sponsor | `GET /reconciliation` | Their vouchers' counts and values, by currency and standing |
| Sponsor | `GET /batches?from=&limit=` | The same for each batch, in pages. Pass `next` as `from` |
| Sponsor | `GET /batches/:id` | Each voucher's name, SHA-256, standing, prize and time served, and `"pending": true` if it is |
| Game | `PUT /prizes/:id` | Reserves a prize, or gets 409 `out_of_stock`. A repeat gets 200 and the same prize, and another prize with that id gets 409 `id_taken` |
| Game | `GET /prizes/:id` | Shows it as `reserved`, `claimed`, `lapsed` or `cancelled`, with its vouchers' ids, values and expiry dates |
| Game | `POST /prizes/:id/cancel` | Cancels it for good, and shows it. Gets 409 `lapsed` if it was unclaimed at its deadline. Safe to repeat |
| Game | `POST /prizes/:id/key` | Issues the winner's key, and ends their last one |
| Winner | `GET /my/prize` | Shows their prize, without claiming it |
| Winner | `GET /my/vouchers/:id` | Downloads a voucher, which claims the whole prize, or gets 410 `lapsed` or `cancelled`. To resume, send `Range`, and the ETag as `If-Range` |
| Anyone | `GET /healthz` | Says whether it's up |

**A `Range` without the ETag gets 200 and the whole file,** so `curl -C -` or `wget -c` by itself can't resume. The toolchain has no documented call that sends such a range of a stored file.

Values are whole numbers of the currency's smallest unit. A batch is at most 1,000 files and 64 MiB.

A prize is at most five vouchers. It takes as much of its value as it can from the soonest expiry date, then from the next, and so on. Of combinations that tie, the smallest wins.

A voucher's standing is `available`, `short_dated` (too near its expiry to give), `expired`, `reserved` (it may come back), `owed` (its prize is claimed, but it isn't downloaded yet), `served`, `withdrawn` or `replaced` (served, and then swapped out).

NOTES.md has the rules that must always hold, and the finer ones.

## Withdrawing and swapping

A withdrawal lists each voucher that it names once:
- `withdrawn`: it was in stock, or has been swapped out of its prize. It will never be given or sent.
- `pending`: it's in a prize, and couldn't be swapped. Its winner may still download it, and it's withdrawn if the prize lapses. Name it again to try the swap again.
- `served`: it may have been seen, so it stays as it is.

A swap makes up the missing value exactly from any sponsor's stock, in the usual order, with at most five vouchers in the prize. Substitutes need as much time left as a new prize's. The prize keeps its other vouchers, status, deadline and key, and its winner gets 404 for a voucher that has left.

Withdrawing from 1,000 prizes takes 0.1 to 1 s, or 3 to 4 s if each needs five substitutes from among 99 values, and up to 9 s on a busy machine. The slowest that's known took 10 to 17 s, when each of those substitutes was also the last of a batch of 250 regions. Other requests get their turns meanwhile.

If a withdrawal gets a 5xx or no reply, send it again. A long one can also get 401 if its key is replaced, and have partly taken effect. Send that one again with the new key.

## Cancelling

The game can cancel a prize at any time unless it has lapsed, even when memory is full. What becomes of each voucher depends on where it stood:
- One that's `reserved` or `owed` is back in stock at once.
- One that's pending is `withdrawn`.
- One that's `served` may have been seen, so it stays in the prize and in its sponsor's reports, and never goes to anyone else.

The winner's key still shows the prize, but every download gets 410 `cancelled`, even of a voucher that they've had before. The id stays used, so registering the same prize again gets 200 and the cancelled prize. But a prize that's registered again with the same `Idempotency-Key` gets the first reply, even after a cancellation.

## Memory

`STET_MEMORY` sets the limit, as in `STET_MEMORY=2G`. It's otherwise the container's or the machine's. Some is kept back, so that full memory never stops a winner's key or download, a lapse, a cancellation, a withdrawal or a replacement. That's 400 bytes for each prize that has no key yet, 256 for each voucher that could still join a prize, and 100 for each region of a batch that could come back to stock.

Something new is refused when the stored data and what's kept back come within 3 MiB of its share of the limit:

| Share | From then on |
|-|-|
| 56% | An upload gets 507 `memory`, unless it's all the sponsor's own files. So stock always leaves room for prizes |
| 66% | A new prize, or a new sponsor's first key, gets 507 `memory` |
| 69% | An `Idempotency-Key` is ignored, since its reply would have to be stored |

A voucher takes about 1 KB of that, and a prize about 600 bytes. A batch takes about 400 bytes, and up to 25 KB with 250 regions. So this is roughly what fits:

| Limit | Vouchers | And then prizes |
|-|-|-|
| 32M | 5,000 | 2,000 |
| 128M | 63,000 | 24,000 |
| 512M | 285,000 | 90,000 |

Data from an earlier build, or that was stored under a higher limit, may be past those points already. It still opens, and what worked with it still works, apart from the refusals above. But nothing was kept back, so a key, a lapse or a withdrawal may find no room. **Raise the limit** until new prizes are accepted again.

Running requests need memory too, and one large upload needs several times its size. An upload of 30 MiB got 500 at 128M, and one of 63 MiB got 500 at 256M but worked at 512M. With 128M full, one of 8 MiB got 500, and not 507. Many large uploads at once can use up the rest for a moment, and any request may then get a 5xx, and should be sent again.

## For sponsors

**Give every file a long random part,** such as 32 random hex digits. A sponsor who uploads another's exact bytes is told that they're a duplicate, so a file that's just a short code can be found by trying many. Each wrong guess uses the guesser's quota and stays on record.

An upload of nothing but your own vouchers gets 200, whatever its date or value. Any other is checked as if other sponsors' files were new, so a refusal says nothing about them:
- **The date, the value and the quota** are checked exactly. Another sponsor's file has to fit in your quota, though it doesn't use any.
- **Memory** has a simpler rule. Such an upload gets 507 once stock has had its share (see "Memory"), whatever its files are. That's well before the store itself is full, at 75%. The rule only looks at stored data, so if running requests use up the rest, as a large one can when the limit is under 64 MiB, a wrong guess may be refused where a right one gets 200.

## What's proved and what's only tested

SPEC.md has three rules, and this is how sure each one is.

1. **Once any byte of a voucher has been served, it never goes to another winner.** This is proved. A voucher's file is only sent once it's saved as served to the prize whose key asked for it. From then on it can only become replaced, with the same prize and time served.
2. **A prize's vouchers add up to its exact value.** This is checked on every change, and a change that would break it isn't saved. A lapsed prize has no vouchers, and a cancelled one needn't add up.
3. **Uploading identical bytes again never increases the stock.** This is proved. No two vouchers have the same SHA-256, and no voucher is ever removed.

All the proofs have the same three limits:
- They trust the server library's sign-in, store, hashing and file handling, and the machine's clock. They also assume that the data folder never goes back to an older or shorter copy.
- They begin once the caller is known. That a key or token signs in the right sponsor, winner, operator or game is only tested.
- They don't show that a request succeeds, or how long it takes.

`stet prove --thorough` checks the proofs, and `stet test --thorough --scripts` runs the tests.

### What else is proved

These hold for every route and job, starting from an empty store.

- **Records are kept.** No batch, voucher or prize is removed, and their values and terms never change, so a prize's id is only used once. A voucher has its batch's value, and both belong to the caller who added them.
- **Deadlines are kept.** A prize's deadline is `CLAIM_HOURS` after it's registered, and the date that its vouchers must last until is `SPEND_DAYS` after that. It's only claimed before its deadline, and only lapses if it's unclaimed by then. A voucher only leaves a prize when the prize lapses or is cancelled, or the voucher is withdrawn or replaced.
- **A withdrawal is final.** A withdrawn voucher never changes again, and is never sent. A pending one can only be withdrawn, or served to the winner who has it.
- **A cancellation is final.** A cancelled prize stays cancelled, keeps just its served vouchers, and never gains another. Cancelling it changes no other prize, and no voucher that wasn't in it. A prize that was unclaimed at its deadline can't be cancelled. A download only sends a file if the prize wasn't cancelled in the saved data that it read.
- **A key has one holder.** That's one sponsor or one registered prize, and never the operator or the game. A key never passes to another holder, and nobody has two. The game can get a key to any prize.
- **Files are private.** A stored voucher's name, hash and file are only read for its winner once it's served, for its own sponsor's report, or to find duplicates in an upload. An upload's date, value, quota and memory are checked before it looks up who else has its files.
- **Reports are private.** A sponsor gets a report on each of their own batches and on no other. Their reports, totals and list only count their own vouchers and summarize their own batches.
- **The search finds the best combination among the vouchers that it's offered.** If any five or fewer of them are worth exactly the prize, it returns the best such combination, and otherwise none. The same holds for a swap's missing value, with fewer places left. It's offered only part of the stock, so it isn't proved that a prize is paid whenever the stock could pay it.

### What else is checked on every change

A change that fails one of these checks isn't saved.

- A prize has at most five vouchers. Each was in stock, is in the winner's currency and region, and had at least `CLAIM_HOURS` and `SPEND_DAYS` left when it joined the prize.
- Only the operator issues a sponsor's key or replaces a voucher. Only the game issues a winner's key, or adds or cancels a prize. A key only ends when it's replaced.
- Only a sponsor adds a batch, and only its own sponsor withdraws a voucher or makes it pending, though a lapse or a cancellation withdraws one that's pending. Only its winner claims a prize or has its vouchers marked as served.
- Each batch that the change touches is correctly marked as in stock, reserved or used up, since prizes and uploads skip batches by that mark. The caller's count of files, which their quota goes by, rises by the number of vouchers added.
- Reserving, lapsing, cancelling, withdrawing and swapping each check the vouchers that they move. The proofs about stored records rely on those checks.

### What's only tested

- **Choosing.** A prize gets the best combination in the whole stock, which tests compare with a search of every subset. That covers which vouchers the search is offered, and how their dates become numbers. Tests also cover how ties are broken, the reuse of an earlier search's answer, and the search's speed.
- **Withdrawing and cancelling.** A withdrawal takes the vouchers that were named and lists them correctly. Swaps make up the missing value whenever they can, in order and with the best substitutes. A cancellation works whenever it should, is saved before it's answered, and returns the unserved vouchers to stock unless they're pending. These are compared with a plain model, and tried in races and with crashes.
- **The 100 values.** A prize never has over 100 values to search, unless an earlier build stored more. Earlier batches don't slow an upload or a prize.
- **Everyday requests.** The settings are read correctly, each route admits the right callers, and what's saved is what the request asked for. A new key goes to the holder who was named, reservations do lapse, a download resumes from any byte, and a report's figures are right.
- **Secrets.** Outsiders are sent the same replies whatever an unserved voucher's file is, whatever another sponsor has uploaded, whatever substitutes a swap took, and whoever won a prize. The log has no voucher's name, bytes or hash. NOTES.md says what a sponsor can still learn.
- **Guesses.** An upload tells a sponsor's own files from the rest, and reveals no more than which files are duplicates. One with another sponsor's files is refused just as it would be with new ones. The store doesn't refuse it afterward, except when memory is short (see "For sponsors").
- **Failures.** The service survives crashes and full disks. Keys, downloads, lapses, cancellations, replacements and withdrawals of any size work when memory is full, which scripts check by filling a real server's memory. The sizes that are kept back were measured.
