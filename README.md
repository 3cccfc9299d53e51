# Prize Files Given Once

An HTTP store of single-use voucher files. Sponsors upload them in batches, the game server registers winners, and the service reserves vouchers worth exactly each prize. An untouched reservation returns to stock, and a voucher that may have been seen never does. A voucher that has leaked or is damaged can be swapped for others of the same value, and the game can cancel a prize that was a mistake or a cheat.

## Running it

    stet build
    export OPERATOR_TOKEN=$(openssl rand -hex 16) GAME_TOKEN=$(openssl rand -hex 16)
    tmp/main &

| Setting | Default | Meaning |
|-|-|-|
| `OPERATOR_TOKEN`, `GAME_TOKEN` | required | The bearer tokens of the agency's operator and of the game server |
| `CLAIM_HOURS` | 72 | How long a winner has to begin a download |
| `SPEND_DAYS` | 14 | How long after that deadline their vouchers have to last |
| `HOST`, `PORT`, `DATA` | 127.0.0.1, 8080, data | Where it listens, and the folder for its data |

It speaks plain HTTP, so put it behind a proxy that has TLS. The data folder holds the vouchers unencrypted. Rows are kept in memory (see "Memory"). **Restoring an older copy of the folder forgets what was served or withdrawn since,** so its stock is no longer safe to give out. Once a voucher has been withdrawn, made pending or replaced, or a prize cancelled, an earlier build won't open the folder.

## A prize from start to finish

```sh
api=http://127.0.0.1:8080
call() { key=$1; shift; curl -sS -H "Authorization: Bearer $key" "$@"; }
field() { python3 -c "import json, sys; print(json.load(sys.stdin)$1)"; }

# The operator lets a sponsor in, who uploads two vouchers of 10.00 euros.
sponsor=$(call $OPERATOR_TOKEN -X POST $api/sponsors/acme/key | field '["key"]')
echo CODE-ONE > one.txt; echo CODE-TWO > two.txt
call $sponsor -F file=@one.txt -F file=@two.txt \
  "$api/batches?value=1000&currency=EUR&region=DE&region=AT&expires=2099-01-01"

# The game server registers a winner, and gets a key to pass on to them.
call $GAME_TOKEN -X PUT $api/prizes/spin-1 -H 'Content-Type: application/json' \
  -d '{"winner": "ann", "value": 2000, "currency": "EUR", "region": "DE"}'
winner=$(call $GAME_TOKEN -X POST $api/prizes/spin-1/key | field '["key"]')

# The winner downloads a voucher, and then resumes from its sixth byte.
voucher=$(call $winner $api/my/prize | field '["vouchers"][0]["id"]')
call $winner --etag-save etag.txt $api/my/vouchers/$voucher
call $winner -H "If-Range: $(cat etag.txt)" -r 5- $api/my/vouchers/$voucher

call $sponsor $api/reconciliation
```

## Routes

| Caller | Route | What it does |
|-|-|-|
| Operator | `POST /sponsors/:name/key` | Issues a sponsor's key, and ends their last one |
| Operator | `POST /prizes/:id/vouchers/:voucher/replace` | Swaps a served voucher out of its prize, and shows the prize. Gets 409 `out_of_stock`, `not_served` or `cancelled` if it can't. Safe to repeat |
| Sponsor | `POST /batches?value=&currency=&region=&expires=` | Uploads a form of files. Lists those `added`, and the `duplicates` of any bytes uploaded before. Safe to repeat |
| Sponsor | `POST /batches/:id/withdraw` | Takes `{"all": true}`, or `{"vouchers": [ids]}` with 1 to 1,000 ids. Lists each as `withdrawn`, `pending` or `served`. Safe to repeat |
| Sponsor | `GET /reconciliation` | Their vouchers' counts and values, by currency and standing |
| Sponsor | `GET /batches?from=&limit=` | The same for each batch, in pages. Pass `next` as `from` |
| Sponsor | `GET /batches/:id` | Each voucher's name, SHA-256, standing, prize and time served, and `"pending": true` if it is |
| Game | `PUT /prizes/:id` | Reserves a prize, or gets 409 `out_of_stock`. A repeat gets 200 and the same prize, and another prize with that id gets 409 `id_taken` |
| Game | `GET /prizes/:id` | Shows it as `reserved`, `claimed`, `lapsed` or `cancelled`, with its vouchers' ids, values and expiry dates |
| Game | `POST /prizes/:id/cancel` | Cancels it for good, and shows it. Gets 409 `lapsed` if it was unclaimed at its deadline. Safe to repeat |
| Game | `POST /prizes/:id/key` | Issues the winner's key, and ends their last one |
| Winner | `GET /my/prize` | Shows their prize, without claiming it |
| Winner | `GET /my/vouchers/:id` | Downloads a voucher, which claims the whole prize, or gets 410 `lapsed` or `cancelled`. To resume, send `Range`, and the ETag as `If-Range` |
| Anyone | `GET /healthz` | Says whether it's up |

**A `Range` without the ETag gets 200 and the whole file,** so `curl -C -` or `wget -c` by itself can't resume. The toolchain has no documented call that sends such a range of a stored file.

Values are whole numbers of the currency's smallest unit. A batch is at most 1,000 files and 64 MiB.

A prize is at most five vouchers. It takes as much of its value as it can from the soonest expiry date, then from the next, and so on. Of combinations that tie, the smallest wins.

A voucher's standing is `available`, `short_dated` (too near its expiry to give), `expired`, `reserved` (it may come back), `owed` (its prize is claimed, but it isn't downloaded yet), `served`, `withdrawn` or `replaced` (served, and then swapped out).

NOTES.md has the rules that must always hold, and the finer ones.

## Withdrawing and swapping

A withdrawal lists each voucher that it names once:
- `withdrawn`: it was in stock, or has been swapped out of its prize. It will never be given or sent.
- `pending`: it's in a prize, and couldn't be swapped. Its winner may still download it, and it's withdrawn if the prize lapses. Name it again to try the swap again.
- `served`: it may have been seen, so it stays as it is.

A swap makes up the missing value exactly from any sponsor's stock, in the usual order, with at most five vouchers in the prize. Substitutes need as much time left as a new prize's. The prize keeps its other vouchers, status, deadline and key, and its winner gets 404 for a voucher that has left.

Withdrawing from 1,000 prizes takes 0.1 to 1 s, or 3 to 4 s if each needs five substitutes from among 99 values, and up to 9 s on a busy machine. The slowest that's known took 10 to 17 s, when each of those substitutes was also the last of a batch of 250 regions. Other requests get their turns meanwhile. If a withdrawal gets a 5xx or no reply, send it again.

## Cancelling

The game can cancel a prize at any time unless it has lapsed, even when memory is full. What becomes of each voucher depends on where it stood:
- One that's `reserved` or `owed` is back in stock at once.
- One that's pending is `withdrawn`.
- One that's `served` may have been seen, so it stays in the prize and in its sponsor's reports, and never goes to anyone else.

The winner's key still shows the prize, but every download gets 410 `cancelled`, even of a voucher that they've had before. The id stays used, so registering the same prize again gets 200 and the cancelled prize.

## Memory

`STET_MEMORY` sets the limit, as in `STET_MEMORY=2G`. It's otherwise the container's or the machine's. Some is kept back, so that full memory never stops a winner's key or download, a lapse, a cancellation, a withdrawal or a replacement. That's 400 bytes for each prize that has no key yet, 256 for each voucher that could still join a prize, and 100 for each region of a batch that could come back to stock.

Something new is refused when the stored data and what's kept back come within 3 MiB of its share of the limit:

| Share | From then on |
|-|-|
| 56% | An upload gets 507 `memory`, unless it's all the sponsor's own files. So stock always leaves room for prizes |
| 66% | A new prize, or a new sponsor's first key, gets 507 `memory` |
| 69% | An `Idempotency-Key` is ignored, since its reply would have to be stored |

A voucher takes about 1 KB of that, and a prize about 600 bytes. A batch takes about 400 bytes, and up to 25 KB with 250 regions. So this is roughly what fits:

| Limit | Vouchers | And then prizes |
|-|-|-|
| 32M | 5,000 | 2,000 |
| 128M | 63,000 | 24,000 |
| 512M | 285,000 | 90,000 |

Data from an earlier build, or that was stored under a higher limit, may be past those points already. It still opens, and what worked with it still works, apart from the refusals above. But nothing was kept back, so a key, a lapse or a withdrawal may find no room. **Raise the limit** until new prizes are accepted again.

Running requests need memory too. Many large uploads at once can use up the rest for a moment, and any request may then get a 5xx, and should be sent again.

## For sponsors

**Give every file a long random part,** such as 32 random hex digits. A sponsor who uploads another's exact bytes is told that they're a duplicate, so a file that's just a short code can be found by trying many. Each wrong guess uses the guesser's quota and stays on record.

An upload of nothing but your own vouchers gets 200, whatever its date or value. Any other is checked as if other sponsors' files were new, so a refusal says nothing about them:
- **The date, the value and the quota** are checked exactly. Another sponsor's file has to fit in your quota, though it doesn't use any.
- **Memory** has a simpler rule. Such an upload gets 507 once stock has had its share (see "Memory"), whatever its files are. That's well before the store itself is full, at 75%. The rule only looks at stored data, so if running requests use up the rest, as a large one can when the limit is under 64 MiB, a wrong guess may be refused where a right one gets 200.

## What's proved, checked and tested

The proofs have three gaps in common:
- They trust the server library's sign-in, store, hashing and file handling, and the machine's clock. They also assume that the data folder never goes back to an older or shorter copy.
- They begin once the caller is known. That a key or token signs in the right sponsor, winner, operator or game is only tested.
- They don't show that a request succeeds, or how long it takes. So that none is refused for lack of time or memory is only tested.

**Proved of the stored records,** for every route and job, starting from an empty store:
- A served voucher can only become replaced, with the same prize and time served, and then never changes again. So it can't pass to another prize.
- A withdrawn voucher never changes again. A pending one can only be withdrawn, or served to the winner who has it. So neither is put in a prize again.
- No two vouchers have the same SHA-256, so uploading identical bytes again never adds one.
- No batch, voucher or prize is removed, and none's value or terms change. So a prize's id is only used once.
- A voucher has its batch's value, and a batch and its vouchers belong to the caller who added them.
- A prize's deadline is `CLAIM_HOURS` after it's registered. The date that its vouchers must last until is set to `SPEND_DAYS` after that, and whether they do is checked on every change. Reading those settings is only tested.
- A prize is only claimed before its deadline, and only lapses if it's unclaimed by then. A voucher only leaves a prize when the prize lapses or is cancelled, or the voucher is withdrawn or replaced.
- A prize that was unclaimed at its deadline can't be cancelled. A cancelled prize stays cancelled, keeps just its served vouchers, and never gains another. That the rest go back to stock is only tested.
- A change that cancels a prize changes no other prize, and no voucher that wasn't in it.
- A key is for one sponsor or one registered prize, and is never the operator's or the game's. It isn't edited to name another holder, and nobody has two.

**Proved of what's read:**
- A voucher's file is only sent once it's saved as served to the prize whose key asked for it, so a withdrawn one never is. The game can get a key to any prize.
- A download only sends a file if the prize wasn't cancelled in the saved data that it read. That a cancellation is saved before it's answered is only tested.
- A stored voucher's name, hash and file are only read for its winner once it's served, for its own sponsor's report, or to find duplicates in an upload. That an upload reveals no more than which files are duplicates is only tested.
- A refused upload must say nothing about other sponsors' files. What's proved is the order: its date, value, quota and memory are checked before it looks up who else has its files. Telling which files are the sponsor's own is only tested. So is that the store won't refuse it afterward, which can fail when memory is short (see "For sponsors").
- A sponsor gets a report on each of their own batches and on no other. Their reports, totals and list only count their own vouchers and summarize their own batches. That the figures are right, and that nothing else in those replies depends on another sponsor, is only tested.

**Proved of the search:** if any five or fewer of the vouchers that it's offered are worth exactly the prize, it returns the best such combination, and otherwise none. The same holds for a swap's missing value, with fewer places left. The search is offered only part of the stock, so it isn't proved that a prize is paid whenever the stock could pay it. Picking those offers, turning their dates into numbers, working out what a swap is missing and reusing an earlier search's answer are only tested. So are the search's speed, and which of two equally good combinations it takes.

**Checked on every change,** which is refused if it fails:
- A prize's stored vouchers add up to its value, or to nothing once it has lapsed, unless it's cancelled. There are at most five.
- Each was in stock, is in the winner's currency and region, and had at least `CLAIM_HOURS` and `SPEND_DAYS` left when it joined the prize.
- Only the operator issues a sponsor's key, and only the game a winner's. A key only ends when it's replaced.
- Only a sponsor adds a batch, only the game adds or cancels a prize, and only its winner claims a prize or has its vouchers marked as served.
- Only its sponsor withdraws a voucher or makes it pending, though a lapse or a cancellation withdraws one that's pending. Only the operator replaces one.
- Each batch that the change touches is correctly marked as in stock, reserved or used up. Prizes and uploads skip batches by that mark.
- The caller's count of files, which their quota goes by, rises by the number of vouchers added.

Reserving, lapsing, cancelling, withdrawing and swapping also check each voucher that they move, and save nothing if one is wrong. The proofs about stored records rely on those checks.

**Only tested:**
- That a prize gets the best combination in the whole stock, against a search of every subset, both on the tables and through the server.
- That a withdrawal takes the vouchers that were named and lists them correctly, and that swaps happen whenever they can, in order and with the best substitutes. Those are compared with a plain model, and tried in races and with crashes.
- That a cancellation works whenever it should, and that other winners can then have what it freed. That's compared with the same model, and tried in races and with crashes.
- That a prize never has over 100 values to search, whatever is cancelled, lapses or is swapped, unless an earlier build stored more. And that earlier batches don't slow an upload or a prize.
- That what's saved is what the request asked for, and that a new key goes to the holder who was named.
- That outsiders are sent the same replies whatever an unserved voucher's file is, whatever another sponsor has uploaded, whatever substitutes a swap took, and whoever won a prize. Each scene is played with two secrets, and the replies are compared. NOTES.md says what a sponsor can still learn.
- That an upload with another sponsor's files is refused just as it would be with new ones, for any mix of a past date, a 101st value, full memory and a used quota.
- That the log has no voucher's name, bytes or hash.
- That reservations do lapse, that a download resumes from any byte, and that each route admits the right callers.
- That the service survives crashes and full disks.
- That keys, downloads, lapses, cancellations, replacements and withdrawals of any size work when memory is full. Scripts fill the real server's memory in several ways, and then ask for those. The sizes that are kept back were measured.
