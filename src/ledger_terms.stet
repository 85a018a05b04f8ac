// The terms of the ledger's claims. They read the stored rows directly, and are never built.
part of ledger

// What's true of a new ledger, and after every change to one.
pub spec fn Ledger.is_valid(self) -> Bool {
  @counts_serials()
    and @keeps_reported_stacks()
    and @makes_no_version_twice()
    and @misses_no_fork()
    and @invents_no_use()
    and @lists_consumers()
    and @has_no_empty_version()
    and @has_no_world_ahead()
    and @hides_no_imbalance()
    and @files_rivals_by_hash()
}

pub proof fn new_ledger_is_valid() { claim Ledger {}.is_valid() }

// ## Serials

pub spec fn Ledger.last_serial(self, world: World) -> Int { @worlds.row(world)?.last_serial else 0 }

pub spec fn Ledger.is_next(self, id: EventId) -> Bool {
  @events.row(id) is none and id.serial == @last_serial(id.world) + 1
}

// A world's stored events are just those from 1 to its last serial, so that is also their count.
spec fn Ledger.counts_serials(self) -> Bool {
  every id: EventId {
    (@events.row(id) is not none) == (id.serial <= @last_serial(id.world))
  }
}

// ## Stacks

spec fn Ledger.stack_of(self, version: Version) -> Stack? {
  @versions.row((version.item, version.maker))?.stack
}

// What a version's maker says that it made, going by the stored events alone.
pub spec fn Ledger.reported_stack(self, version: Version) -> Stack? {
  event = @events.row(version.maker) else return none
  event.outputs.first_where(stack => stack.item == version.item)
}

pub spec fn Ledger.was_made(self, version: Version) -> Bool { @reported_stack(version) is not none }

// Each output of a stored event is its version's stack, and no other version has one.
spec fn Ledger.keeps_reported_stacks(self) -> Bool {
  (every id: EventId {
    if @events.row(id) is some(event) {
      every stack in event.outputs {
        @stack_of(Version { item: stack.item, maker: id }) == some(stack)
      }
    }
  })
    and (every version: Version {
      if @stack_of(version) is some(stack) {
        stack.item == version.item
          and @events.row(version.maker) is some(event)
          and event.outputs.has(stack)
      }
    })
}

spec fn Ledger.makes_no_version_twice(self) -> Bool {
  every id: EventId {
    if @events.row(id) is some(event) { event.outputs.all_distinct(stack => stack.item) }
  }
}

// ## Forks

spec fn Ledger.uses(self, version: Version) -> Int {
  @versions.row((version.item, version.maker))?.use_count else 0
}

pub spec fn Ledger.times_named(self, version: Version) -> Int {
  @events.sum(event => event.inputs.count(input => input == version))
}

pub spec fn Ledger.did_consume(self, id: EventId, version: Version) -> Bool {
  @events.row(id) is some(event) and event.inputs.has(version)
}

spec fn Ledger.is_flagged(self, version: Version) -> Bool {
  @versions.row((version.item, version.maker)) is some(facts) and facts.is_fork()
}

// No duplicate goes unflagged.
spec fn Ledger.misses_no_fork(self) -> Bool {
  (every id: EventId, version: Version {
    if @did_consume(id, version) { @uses(version) >= 1 }
  })
    and (every a: EventId, b: EventId, version: Version {
      if a != b and @did_consume(a, version) and @did_consume(b, version) { @is_flagged(version) }
    })
}

// No flag is false, and a version's count is the number of times that the stored events name it.
spec fn Ledger.invents_no_use(self) -> Bool {
  every version: Version {
    @uses(version) == @times_named(version) and @is_flagged(version) == (@times_named(version) >= 2)
  }
}

// Whether any stored event made or consumed a version.
pub spec fn Ledger.mentions(self, version: Version) -> Bool {
  @was_made(version) or @times_named(version) > 0
}

spec fn Ledger.has_no_empty_version(self) -> Bool {
  every key: VersionKey {
    if @versions.row(key) is some(facts) { facts.stack is not none or facts.use_count > 0 }
  }
}

// ## Rivals

// Whether an event is stored under this id, as the recorded one or as a rival, with any time.
pub spec fn Ledger.has_heard(self, id: EventId, event: Event) -> Bool {
  (@events.row(id) is some(recorded) and recorded.is_same_but_for_time(event))
    or any key: RivalKey {
      key.0 == id and @rivals.row(key) is some(rival) and rival.is_same_but_for_time(event)
    }
}

pub spec fn Ledger.is_open(self, key: RivalKey) -> Bool {
  @rivals.row(key) is some(rival) and not @records_likeness(key.0.world, rival)
}

spec fn Ledger.records_likeness(self, world: World, rival: Event) -> Bool {
  any id: EventId {
    id.world == world and @events.row(id) is some(event) and event.is_same_but_for_serials(rival)
  }
}

pub spec fn Ledger.rival_consumed(self, key: RivalKey, version: Version) -> Bool {
  @rivals.row(key) is some(rival) and rival.inputs.has(version)
}

spec fn Ledger.files_rivals_by_hash(self) -> Bool {
  every key: RivalKey {
    if @rivals.row(key) is some(rival) { key.1 == rival.hash_without_time() }
  }
}

pub spec fn Ledger.differs_only_in_refusals(self, before: Ledger) -> Bool {
  identical(self, Ledger { ..before, rivals: @rivals, refusals: @refusals })
}

// ## Indexes

// A proof doesn't know which rows an index on disk has. So this is about the same code on a table
// in memory, and we take the store's word that the two kinds of index agree.
pub proof fn indexes_list_just_forks_and_gaps(versions: Versions<store.InMemory>) {
  claim every version: Version {
    forks_in(versions).has(version)
      == (versions.row((version.item, version.maker)) is some(facts) and facts.use_count >= 2)
  }

  claim every version: Version {
    gaps_in(versions).has(version)
      == (versions.row((version.item, version.maker)) is some(facts) and facts.stack is none)
  }
}

// ## Consumers

spec fn Ledger.is_listed(self, id: EventId, version: Version) -> Bool {
  any number: Size {
    number < @uses(version) and @consumers.row((version, number)) == some(id)
  }
}

// Each use has a consumer, and a version's consumers are just the events that named it.
spec fn Ledger.lists_consumers(self) -> Bool {
  @numbers_each_use()
    and (every id: EventId, version: Version {
      @is_listed(id, version) == @did_consume(id, version)
    })
}

spec fn Ledger.numbers_each_use(self) -> Bool {
  every version: Version, number: Size {
    if number < @uses(version) { @consumers.row((version, number)) is not none }
  }
}

// ## Catching up

pub spec fn Ledger.caught_up_to(self, world: World) -> Int {
  @worlds.row(world)?.caught_up_to else 0
}

pub spec fn Ledger.first_used_at(self, version: Version) -> Int {
  @versions.row((version.item, version.maker))?.first_used_at else 0
}

// No world counts as having caught up with an event before that event arrives.
spec fn Ledger.has_no_world_ahead(self) -> Bool {
  every world: World { @caught_up_to(world) <= @last_arrival }
}

// ## Conservation

spec fn Ledger.units_in(self, versions: [Version], kind: Str) -> Int {
  versions.sum(version => {
    if @stack_of(version) is some(stack) and stack.kind == kind { stack.quantity } else { 0 }
  })
}

spec fn Ledger.gain(self, event: Event, kind: Str) -> Int {
  balance.units(event.outputs, kind) - @units_in(event.inputs, kind)
}

// The units that a SEIZE removes aren't an imbalance.
spec fn Ledger.is_off(self, event: Event, kind: Str) -> Bool {
  if event.action is :seize { @gain(event, kind) > 0 } else { @gain(event, kind) != 0 }
}

// Whether a move, a split, a merge or a SEIZE is known to have made more of a kind than it
// consumed.
pub spec fn Ledger.did_gain(self, id: EventId, kind: Label) -> Bool {
  @events.row(id) is some(event)
    and event.action is not :create | :craft
    and (every input in event.inputs { @stack_of(input) is not none })
    and @gain(event, kind) > 0
}

pub spec fn Ledger.has_gained(self, id: EventId) -> Bool {
  any kind: Label { @did_gain(id, kind) }
}

spec fn Ledger.adds_up(self, event: Event) -> Bool {
  (every input in event.inputs { @stack_of(input) is not none })
    and (every kind: Label { not @is_off(event, kind) })
}

pub spec fn Ledger.is_sound(self, event: Event) -> Bool {
  event.action is :create | :craft or @adds_up(event)
}

// An event is left out of `unsettled` only if it's sound. It stays sound, since only a version's
// maker gives it a stack.
spec fn Ledger.hides_no_imbalance(self) -> Bool {
  every id: EventId {
    if @events.row(id) is some(event) and @unsettled.row(id) is none { @is_sound(event) }
  }
}

proof fn sound_events_stay_sound(before: Ledger, after: Ledger) {
  require every version: Version {
    if before.stack_of(version) is not none { after.stack_of(version) == before.stack_of(version) }
  }

  claim every event: Event {
    if before.is_sound(event) { after.is_sound(event) }
  }
}
