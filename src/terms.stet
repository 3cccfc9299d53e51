// The values that callers send, with their limits.
import json { Json }
import time

// A sponsor's name or a prize's id. These go in paths and in the log.
pub type Name = Text where is_name(it), "must be 1 to 64 letters, digits, hyphens or underscores"

fn is_name(text: Str) -> Bool {
  1 <= text.size <= 64 and text.bytes.all(c => c is 'a'..='z' | 'A'..='Z' | '0'..='9' | '-' | '_')
}

// Money, in its currency's smallest unit, such as cents.
pub type Amount = Int where 1 <= it <= 1_000_000_000_000

// Codes are only accepted in capitals, so that one can't be spelled in two ways.
pub type Currency = Text
  where it.size == 3 and it.bytes.all(c => c is 'A'..='Z'), "must be three capitals, such as EUR"

pub type Region = Text
  where is_name(it) and it.size <= 8 and it == it.upper_ascii(),
    "must be a code such as DE or US-CA"

pub type Regions = List<Region> where 1 <= it.size <= 250, "must be given 1 to 250 times"

// What every voucher in a batch is good for.
pub data Terms is Json { value: Amount, currency: Currency, regions: Regions, expires: time.Date }

// The game's own name for a player.
pub type WinnerName = Text where 1 <= it.size <= 200

// What somebody has won.
pub data Award is Json { winner: WinnerName, value: Amount, currency: Currency, region: Region }
