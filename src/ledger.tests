// These tests break the rule that's checked on every save, which no request does.
import ./helpers { ledger_after, send_all }

const first = EventId { world: "seoul", serial: 1 }

fn is_allowed(make_edit: fn(edit Ledger)) -> Bool {
  before = ledger_after(["seoul CREATE 1 12:00 > sword:moonblade:1:minji"])
  var after = copy before, tx = saved_state.fake_tx("", Moment.epoch())
  make_edit(edit after)
  saved_state.run_rules(before, after, edit tx)
  tx.broken_rule is none
}

test "an event can be added, but not changed or removed" {
  expect is_allowed(ledger => send_all(edit ledger, ["seoul CRAFT 2 12:01 sword@seoul.1 >"]))
  expect not is_allowed(ledger => ledger.events.remove(first))
  expect not is_allowed(ledger => {
    _ = ledger.events.update(first, event => { event.at = Moment.epoch() })
  })
}
