// The stored data. Only this module can change it.
part ledger_rivals, ledger_terms

import fnv
import server/saved_state
import server/store
import ./balance { Imbalance }
import ./events { CheckedEvent, Event, EventId, Label, Stack, Version, World }

// The ledger numbers all the worlds' events from 1, in the order that they reached it.
pub type Arrival = Size

// How far a world's stream has got.
pub data Progress {
  last_serial: Size = 0,
  caught_up_to: Arrival = 0,  // It has sent all that it had done when this event arrived.
}

// What's known of a version that some event made or consumed.
pub data VersionFacts {
  stack: Stack? = none,  // This is none until the event that made it arrives.
  use_count: Size = 0,
  first_used_at: Arrival = 0,
  last_used_at: Arrival = 0,
}

pub fn VersionFacts.is_fork(self) -> Bool { @use_count >= 2 }

// An item's versions are next to each other.
type VersionKey = (Label, EventId)

fn key_of(version: Version) -> VersionKey { (version.item, version.maker) }

fn version_of(key: VersionKey) -> Version { Version { item: key.0, maker: key.1 } }

data VersionIndexes { forks: store.Index<Arrival>, gaps: store.Index<Arrival> }

VersionIndexes is store.Indexes<VersionKey, VersionFacts> {
  fn add_keys(edit self, _key: VersionKey, facts: VersionFacts) {
    if facts.is_fork() { @forks.add(facts.last_used_at) }
    if facts.stack is none { @gaps.add(facts.first_used_at) }
  }
}

type Versions<In: store.Place<VersionFacts>> =
  store.Table<VersionKey, VersionFacts, In, VersionIndexes>

data Unsettled {}

pub type Ledger {
  pub readonly last_arrival: Arrival = 0,
  pub readonly events: store.Table<EventId, Event, store.OnDisk, EventIndexes> = store.Table(),
  versions: store.Table<VersionKey, VersionFacts, store.OnDisk, VersionIndexes> = store.Table(),
  // The events that consumed each version, counted from 0 as they arrived.
  consumers: store.Table<(Version, Size), EventId, store.OnDisk> = store.Table(),
  // Every event that's unbalanced or can't be checked yet, and a few that have since balanced.
  unsettled: store.Table<EventId, Unsettled, store.OnDisk> = store.Table(),
  worlds: store.Table<World, Progress> = store.Table(),
  pub readonly rivals: store.Table<RivalKey, Event, store.OnDisk> = store.Table(),
  // The reason for each world's latest refusal, until it reports a new event.
  pub readonly refusals: store.Table<World, Text> = store.Table(),
}

pub Ledger is store.Tables

pub const database = saved_state.Database<Ledger>.new()

pub fn Ledger.new() -> Ledger { Ledger {} }

pub Ledger is saved_state.Stored {
  // This runs after every change, and nothing is saved if a rule is broken.
  fn rules(before: Ledger, after: Ledger, edit tx: saved_state.Tx) {
    events_are_fixed = after.events.all_old_rows(before.events, _ => false)
    kept_events_fixed = tx.keeps_rule("an event is never changed or removed", events_are_fixed)
    proved require kept_events_fixed

    if not tx.skips_proof {
      proved require if before.is_valid() { after.is_valid() }
    }
  }
}

// ## Recording

// What's to be done with a reported event. Only a new one is recorded.
pub type Receipt =
  | new
  | resent       // The ledger already has this very event.
  | conflict     // The world has used this serial for a different event.
  | skipped      // An earlier event of this world hasn't arrived.
  | looks_ahead  // It would consume its own output, or a later one of its world.

pub fn Ledger.receipt_for(self, id: EventId, event: Event) -> Receipt {
  // The next event of a world is always taken, unless it looks ahead.
  claim (result is :new | :looks_ahead) == @is_next(id)
  claim if @is_valid() {
    (result is :new | :looks_ahead) == (id.serial == @last_serial(id.world) + 1)
  }

  claim (result is :resent) == (@events.row(id) == some(event))
  claim (result is :conflict) == (@events.row(id) is some(stored) and stored != event)

  // A new event consumes nothing that its own world has yet to report.
  claim if @is_valid() and result is :new {
    every input in event.inputs {
      if input.maker.world == id.world { @events.row(input.maker) is not none }
    }
  }

  if @events.get(id) is some(stored) {
    return if stored == event { :resent } else { :conflict }
  }

  if id.serial != @progress(id.world).last_serial + 1 { return :skipped }

  // This comes last, and not in the parser, since older data has such events, which can be resent.
  if event.looks_ahead(id) { :looks_ahead } else { :new }
}

// It takes even an event that looks ahead, so that tests can load what older builds recorded.
pub fn Ledger.record(edit self, id: EventId, event: CheckedEvent) {
  proved require @is_next(id)

  // The event is stored, and counts as one use for each time that it names a version.
  claim @events.row(id) == some(event) and @last_serial(id.world) == id.serial
  claim @events.differs_only_at(old @events, id)
  claim every version: Version {
    @uses(version) == (old self).uses(version) + event.inputs.count(input => input == version)
  }

  claim if (old self).is_valid() { @is_valid() }

  // It ends its own world's refusal, and touches no rival.
  claim @refusals.row(id.world) is none
  claim @refusals.differs_only_at(old @refusals, id.world)
  claim identical(@rivals, old @rivals)

  // It takes the next arrival, which is what its inputs wait for if it's their first use.
  claim @last_arrival == old @last_arrival + 1
  claim every version: Version {
    if (old self).uses(version) == 0 and @uses(version) > 0 {
      @first_used_at(version) == @last_arrival
    }
  }

  // Every world still has to catch up with a version that's consumed for the first time. An event
  // moves neither a world's mark nor the one that an earlier version is waiting for.
  claim if (old self).is_valid() {
    every version: Version, world: World {
      if (old self).uses(version) == 0 and @uses(version) > 0 {
        @caught_up_to(world) < @first_used_at(version)
      }
    }
  }

  claim every world: World { @caught_up_to(world) == (old self).caught_up_to(world) }
  claim every version: Version {
    if (old self).uses(version) > 0 { @first_used_at(version) == (old self).first_used_at(version) }
  }

  @worlds.put(id.world, Progress { ..@progress(id.world), last_serial: id.serial })
  @refusals.remove(id.world)
  @events.put(id, event)  // `insert` would look for it on disk again.
  @last_arrival += 1
  @consume_all(event.inputs, id)
  @make_all(event.outputs, id)
  if @verdict(event) is not :sound { @unsettled.put(id, Unsettled {}) }
  @settle_consumers(event.outputs, id)
  proof if (old self).is_valid() { sound_events_stay_sound(old self, self) }
}

pub fn Ledger.note_refusal(edit self, world: World, reason: Text) {
  claim @refusals.row(world) == some(reason)
  claim @refusals.differs_only_at(old @refusals, world)
  claim identical(self, Ledger { ..old self, refusals: @refusals })
  claim if (old self).is_valid() { @is_valid() }

  // A stopped world may try the same line again and again, which needn't be written each time.
  if @refusals.get(world) != some(reason) { @refusals.put(world, reason) }
}

fn Ledger.consume_all(edit self, inputs: [Version], consumer: EventId) {
  claim every version: Version {
    @uses(version) == (old self).uses(version) + inputs.count(input => input == version)
  }

  claim every version: Version {
    is_first = (old self).uses(version) == 0 and @uses(version) > 0
    @first_used_at(version)
      == if is_first { @last_arrival } else { (old self).first_used_at(version) }
  }

  claim every version: Version { @stack_of(version) == (old self).stack_of(version) }
  claim if (old self).has_no_empty_version() { @has_no_empty_version() }

  claim if (old self).numbers_each_use() { @numbers_each_use() }
  claim every id: EventId, version: Version {
    @is_listed(id, version)
      == ((old self).is_listed(id, version) or (id == consumer and inputs.has(version)))
  }

  for next in inputs {
    invariant if (old self).numbers_each_use() { @numbers_each_use() }

    @consume(next, consumer)
  }
}

fn Ledger.make_all(edit self, outputs: [Stack], maker: EventId) {
  claim if (old self).has_no_empty_version() { @has_no_empty_version() }
  claim every version: Version { @uses(version) == (old self).uses(version) }
  claim every version: Version { @first_used_at(version) == (old self).first_used_at(version) }

  claim every version: Version {
    @stack_of(version) == (old self).stack_of(version)
      or (version.maker == maker
        and @stack_of(version) is some(stack)
        and stack.item == version.item
        and outputs.has(stack))
  }

  claim if outputs.all_distinct(stack => stack.item) {
    every stack in outputs {
      @stack_of(Version { item: stack.item, maker }) == some(stack)
    }
  }

  for stack in outputs { @make(Version { item: stack.item, maker }, stack) }
}

fn Ledger.consume(edit self, version: Version, consumer: EventId) {
  claim every id: EventId, other: Version {
    @is_listed(id, other)
      == ((old self).is_listed(id, other) or (id == consumer and other == version))
  }

  var facts = @version(version)
  @consumers.put((version, facts.use_count), consumer)
  if facts.use_count == 0 { facts.first_used_at = @last_arrival }
  facts.use_count += 1
  facts.last_used_at = @last_arrival
  @versions.put(key_of(version), facts)
}

fn Ledger.make(edit self, version: Version, stack: Stack) {
  @versions.put(key_of(version), VersionFacts { ..@version(version), stack })
}

// Checks the events that were waiting for these outputs. A fork can have more consumers than one
// change could check, so all but its first are left to `unsound_events`.
fn Ledger.settle_consumers(edit self, outputs: [Stack], maker: EventId) {
  claim every id: EventId {
    if @unsettled.row(id) is none and old @unsettled.row(id) is not none {
      @events.row(id) is some(event) and @is_sound(event)
    }
  }

  for stack in outputs {
    id = @consumers.get((Version { item: stack.item, maker }, 0)) else continue
    if @unsettled.has(id) and @verdict(@event(id)) is :sound { @unsettled.remove(id) }
  }
}

// ## Conservation

pub type Verdict =
  | sound
  | unchecked  // The making of one of its inputs hasn't arrived.
  | unbalanced(List<Imbalance>)

pub fn Ledger.verdict(self, event: Event) -> Verdict {
  claim (result is :sound) == @is_sound(event)
  claim if result is not :sound {
    (result is :unchecked) == any input in event.inputs { @stack_of(input) is none }
  }

  // It names each kind that's off, with the exact difference.
  claim if result is :unbalanced(listed) {
    (every kind: Label {
      listed.any(each => each.kind == kind) == @is_off(event, kind)
    }) and (every each in listed { each.change == @gain(event, each.kind) })
  }

  if not event.action.carries_over { return :sound }
  var consumed = List<Stack>()
  for done, version in event.inputs {
    invariant every earlier in event.inputs[..done] { @stack_of(earlier) is not none }
    invariant every kind: Label {
      balance.units(consumed, kind) == @units_in(event.inputs[..done], kind)
    }

    consumed.push(@version(version).stack else return :unchecked)
  }

  var found = balance.imbalances(consumed, event.outputs)
  if event.action is :seize { found.retain(each => each.change > 0) }
  if found.is_empty() { :sound } else { :unbalanced(found) }
}

pub fn Ledger.gains(self, id: EventId) -> List<Imbalance> {
  // It names just the kinds that the event gained, with the exact difference.
  claim if @is_valid() {
    every kind: Label { result.any(each => each.kind == kind) == @did_gain(id, kind) }
  }

  claim if @is_valid() { result.is_empty() != @has_gained(id) }
  claim every each in result {
    @events.row(id) is some(event) and each.change == @gain(event, each.kind)
  }

  if not @unsettled.has(id) { return [] }
  :unbalanced(found) = @verdict(@event(id)) else return []
  found.filter(each => each.change > 0)
}

pub fn Ledger.unsound_events(self) -> List<EventId> {
  claim if @is_valid() {
    every id: EventId {
      result.has(id) == (@events.row(id) is some(event) and not @is_sound(event))
    }
  }

  var found = List<EventId>()
  ids = @unsettled.all().keys()
  for done, next in ids {
    invariant every id: EventId {
      found.has(id)
        == (ids[..done].has(id) and @events.row(id) is some(event) and not @is_sound(event))
    }

    if @verdict(@event(next)) is not :sound { found.push(next) }
  }

  found
}

// ## Catching up

// Takes a world's word that `last_serial` was its newest event at some time after it was told of
// `checkpoint`. Returns false if that event or that checkpoint is unknown here.
pub fn Ledger.catch_up(edit self, world: World, checkpoint: Arrival, last_serial: Size) -> Bool {
  // A world speaks only for itself, and never for events that are still to arrive.
  claim result
    == (checkpoint <= @last_arrival and last_serial <= (old self).progress(world).last_serial)
  claim @caught_up_to(world)
    == if result {
      max((old self).caught_up_to(world), checkpoint)
    } else {
      (old self).caught_up_to(world)
    }

  claim @last_serial(world) == (old self).last_serial(world)
  claim @worlds.differs_only_at(old @worlds, world)
  claim identical(self, Ledger { ..old self, worlds: @worlds })

  // Its word isn't taken while any of the events that it speaks of is still on its way.
  claim if result and (old self).is_valid() {
    every id: EventId {
      if id.world == world and id.serial <= last_serial { @events.row(id) is not none }
    }
  }

  claim if (old self).is_valid() { @is_valid() }

  progress = @progress(world)
  if checkpoint > @last_arrival or last_serial > progress.last_serial { return false }
  if checkpoint > progress.caught_up_to {
    @worlds.put(world, Progress { ..progress, caught_up_to: checkpoint })
  }

  true
}

// Whether an ancestor that hasn't arrived is still to be waited for. It was made before its first
// consumer arrived, so a world that has caught up to there has no more to say about it.
pub fn Ledger.is_pending(self, version: Version, roster: [World]) -> Bool {
  claim result == any world in roster { @caught_up_to(world) < @first_used_at(version) }

  first_used_at = @version(version).first_used_at
  roster.any(world => @progress(world).caught_up_to < first_used_at)
}

// ## Reading

pub fn Ledger.progress(self, world: World) -> Progress {
  // A world that resumes after this serial skips no event, and sends none again.
  claim if @is_valid() {
    every id: EventId {
      if id.world == world {
        (@events.row(id) is not none) == (id.serial <= result.last_serial)
      }
    }
  }

  @worlds.get(world) else Progress {}
}

pub fn Ledger.event(self, id: EventId) -> Event {
  @events.get(id) else panic("the id came from the ledger, which removes no event")
}

fn Ledger.consumer(self, version: Version, number: Size) -> EventId {
  claim @consumers.row((version, number)) == some(result)

  @consumers.get((version, number)) else panic("each use that's counted has a consumer")
}

pub fn Ledger.version(self, version: Version) -> VersionFacts {
  claim if @is_valid() {
    result.stack == @reported_stack(version) and result.use_count == @times_named(version)
  }

  @versions.get(key_of(version)) else VersionFacts {}
}

pub fn Ledger.stack(self, version: Version) -> Stack {
  claim if @is_valid() { @reported_stack(version) == some(result) }

  @version(version).stack else panic("the caller has seen that this version was made")
}

pub fn Ledger.knows(self, version: Version) -> Bool {
  claim if @is_valid() { result == @mentions(version) }

  @versions.has(key_of(version))
}

pub fn Ledger.is_made(self, version: Version) -> Bool {
  claim if @is_valid() { result == @was_made(version) }

  @version(version).stack is not none
}

pub fn Ledger.consumers_of(self, version: Version) -> List<EventId> {
  claim if @is_valid() {
    every id: EventId { result.has(id) == @did_consume(id, version) }
  }

  claim if @is_valid() { result.size == @times_named(version) }

  List.filled_by(@version(version).use_count, number => @consumer(version, number))
}

pub fn Ledger.versions_made_by(self, id: EventId) -> List<Version> {
  claim every version: Version {
    result.has(version) == (version.maker == id and @was_made(version))
  }

  @event(id).outputs.map(stack => Version { item: stack.item, maker: id })
}

pub fn Ledger.versions_of(self, item: Label) -> List<Version> {
  claim if @is_valid() {
    every version: Version {
      result.has(version) == (version.item == item and @mentions(version))
    }
  }

  @versions.all().under(item).keys().map(key => version_of(key))
}

// The one that was consumed most recently comes last.
pub fn Ledger.forks(self) -> List<Version> {
  claim if @is_valid() {
    every version in result { @times_named(version) >= 2 }
  }

  claim any forks_in(_) returned listed { result == listed }

  found = forks_in(@versions)
  for version in found {
    if not @version(version).is_fork() { panic("the index of forks has only forks") }
  }

  found
}

// Returns the versions that were consumed and whose making hasn't arrived, the oldest first.
pub fn Ledger.gaps(self) -> List<Version> {
  claim if @is_valid() {
    every version in result { @times_named(version) >= 1 and not @was_made(version) }
  }

  claim any gaps_in(_) returned listed { result == listed }

  found = gaps_in(@versions)
  for version in found {
    if @is_made(version) { panic("the index of gaps has only gaps") }
  }

  found
}

// These two take a table in either place, for the sake of `indexes_list_just_forks_and_gaps`.
fn forks_in<In: store.Place<VersionFacts>>(versions: Versions<In>) -> List<Version> {
  versions.all_by(it => it.forks).keys().map(key => version_of(key))
}

fn gaps_in<In: store.Place<VersionFacts>>(versions: Versions<In>) -> List<Version> {
  claim every version in result { versions.row(key_of(version)) is not none }

  versions.all_by(it => it.gaps).keys().map(key => version_of(key))
}
