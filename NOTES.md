# Notes

## Open questions

SPEC.md is silent on these. Each says what the program does for now.

- **Does "small" or "soonest" come first?** Small is a limit of five vouchers. Within it, soonest wins, so five 10s that expire in March are given before one 50 that expires in June.
- **What if a winner opens one voucher of several, and never comes back?** The reservation is no longer untouched, so all of it stays theirs for good. Taking the rest back would leave the prize short.
- **Is a winner whose reservation lapsed still owed the prize?** That's left to the game server, which can register it again under a new id.
- **Can a sponsor correct or withdraw a batch?** No. Nor does uploading the same files with other terms change them, so a wrong value or region stays wrong.
- **Can one prize mix sponsors?** Yes. All sponsors' vouchers are one stock. It never mixes currencies.

## Rules that must always hold

1. Once any byte of a voucher may have been served, it never goes to another winner.
2. A prize's vouchers add up to its exact value.
3. Uploading identical bytes again never increases the stock.
4. A winner only gets vouchers that they can spend: in their currency and region, and with time left.
5. A prize that's registered twice is only paid once.
6. A winner keeps their vouchers until their deadline, and for good once they've begun a download.
7. Only its winner can read a voucher, and only its sponsor can see its records.
