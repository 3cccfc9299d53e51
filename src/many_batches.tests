// Other writers wait for a change, so its work mustn't grow with the number of batches.
import tasks
import ./shop { Shop }

// A test's CPU time is counted in calls and loop passes, so this limit is the same on any machine.
fn expect_quick(changes: Int, work: concurrent fn(edit Shop)) {
  tasks.isolated(limits: tasks.Limits { cpu: :total(100us * changes) }, () => {
    var shop = Shop {}
    work(edit shop)
  })
}

test "a sponsor who uploads one voucher at a time doesn't slow each upload and prize" {
  expect_quick(2_000, shop => {
    for _ in 0..1_000 { shop.add(1, 100) }
    for _ in 0..1_000 { shop.win(1, is_claimed: true) }
    expect shop.state.prizes.size() == 1_000
  })
}

// What became of each earlier batch.
type Fate = in_stock | reserved | claimed | lapsed | just_too_old | expired

test "whatever became of the earlier batches, they don't slow an upload or a prize" {
  set_time_limit(120s)
  fate = each(Fate.all)
  value = each(1, 2)  // the earlier batches' value, or a new one
  expect_quick(4_000, shop => {
    for _ in 0..1_000 {
      shop.add(1, 1)
      if fate is :reserved | :claimed | :lapsed { shop.win(1, is_claimed: fate is :claimed) }
    }

    if fate is :lapsed | :just_too_old { shop.pass(1) }
    if fate is :expired { shop.pass(3) }
    for _ in 0..1_000 {
      shop.add(value, 100)
      shop.win(value, is_claimed: true)
    }

    expect shop.state.prizes.size() >= 1_000
  })
}
