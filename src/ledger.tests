import ./helpers { ledger_after, send_all }

const first = EventId { world: "seoul", serial: 1 }

// For breaking the rule that's checked on every save, which no request does.
fn is_allowed(make_edit: fn(edit Ledger)) -> Bool {
  before = ledger_after(["seoul CREATE 1 12:00 > sword:moonblade:1:minji"])
  var after = copy before, tx = saved_state.fake_tx("", Moment.epoch())
  make_edit(edit after)
  saved_state.run_rules(before, after, edit tx)
  tx.broken_rule is none
}

test "an event can be added, but not changed or removed" {
  expect is_allowed(ledger => send_all(edit ledger, ["seoul CRAFT 2 12:01 sword@seoul.1 >"]))
  expect not is_allowed(ledger => ledger.events.remove(first))
  expect not is_allowed(ledger => {
    _ = ledger.events.update(first, event => { event.at = Moment.epoch() })
  })
}

test "the hashes in saved keys stay as they are" {
  ledger = ledger_after(["seoul MOVE 1 12:00 sword@busan.2 > sword:moonblade:1:minji"])
  event = ledger.event(first)
  expect event.hash_without_serials() == 900_008_838
  expect event.hash_without_time() == 2_056_288_260
}
