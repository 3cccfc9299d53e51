#!/bin/bash
# Checks that an ordinary tool can resume a download after a restart, given the file's ETag.
set -euo pipefail

if ! command -v curl > /dev/null; then
  echo "curl isn't installed" > "$SKIP_FILE"
  exit 0
fi

export OPERATOR_TOKEN=the-operators-token GAME_TOKEN=the-game-servers-token

# Starts the server, and waits until it says that it's ready.
start() {
  "$PROGRAM" > ready &
  server=$!
  read -r _ < ready
}

stop() { kill "$server" && wait "$server"; }
call() { curl -fsS -H "Authorization: Bearer $1" "${@:2}"; }
last_field() { sed -E "s/.*\"$1\":\"([^\"]*)\".*/\1/"; }

mkfifo ready
trap stop EXIT
start

head -c 300000 /dev/urandom > uploaded
sponsor=$(call $OPERATOR_TOKEN -X POST "$URL/sponsors/acme/key" | last_field key)
voucher=$(call "$sponsor" -F file=@uploaded \
  "$URL/batches?value=2000&currency=EUR&region=DE&expires=2099-01-01" | last_field voucher)
call $GAME_TOKEN -X PUT "$URL/prizes/p2" -H 'Content-Type: application/json' -o /dev/null \
  -d '{"winner": "ann", "value": 2000, "currency": "EUR", "region": "DE"}'
winner=$(call $GAME_TOKEN -X POST "$URL/prizes/p2/key" | last_field key)
call "$winner" --etag-save etag -o whole "$URL/my/vouchers/$voucher"
head -c 100000 whole > downloaded

stop
start

# Without the ETag the whole file is sent, which curl refuses (33) and doesn't append.
status=0
call "$winner" -C - -o downloaded "$URL/my/vouchers/$voucher" 2> /dev/null || status=$?
[ $status = 33 ]
head -c 100000 uploaded | cmp - downloaded

call "$winner" -C - -H "If-Range: $(cat etag)" -o downloaded "$URL/my/vouchers/$voucher"
cmp uploaded downloaded
