// What world servers report. The sizes here are generous limits of our own choosing.
import bytes { Bytes }
import fnv

const max_world_size = 32
const max_label_size = 128
const max_stacks_per_side = 100

// The name of a world server.
pub type World = Text where is_world(it)

// An item's id, a kind of item or a holder, as the game spells it. Hangul is fine.
pub type Label = Text where is_label(it)

// Each world numbers its events from 1, with no gaps.
pub type Serial = Int where 1 <= it

pub type Quantity = Int where 1 <= it

pub data EventId is Ordered, Bytes { world: World, serial: Serial }

// An item as one event left it. It's named after that event and not by a counter, since the two
// copies of a duplicated item would count alike, and their versions couldn't be told apart.
pub data Version is Ordered, Bytes { item: Label, maker: EventId }

// An item that an event made. A single sword is a stack of one.
pub data Stack { item: Label, kind: Label, quantity: Quantity, holder: Label }

// An action that carries over makes its outputs from its inputs' units, so it mustn't gain any. Nor
// may it lose any, apart from those that a SEIZE removes for staff.
pub table Action | carries_over: Bool {
  create         | false
  move           | true
  split          | true
  merge          | true
  craft          | false
  seize          | true
}

// `inputs` are the versions that the event consumed.
pub data Event { at: Moment, action: Action, inputs: List<Version>, outputs: List<Stack> }
  where inputs.size <= max_stacks_per_side and outputs.size <= max_stacks_per_side

// An event that can be recorded. Two outputs with one id would be the same version.
pub type CheckedEvent = Event where has_distinct_items(it.outputs)

pub EventId is Shown {
  fn text(self) -> Text { "{@world}.{@serial}" }
}

pub Version is Shown {
  fn text(self) -> Text { "{@item}@{@maker}" }
}

// Returns none if the action can't have these inputs and outputs.
pub fn Event.checked(
  at: Moment,
  action: Action,
  take inputs: List<Version>,
  take outputs: List<Stack>,
) -> CheckedEvent? {
  if inputs.size > max_stacks_per_side or outputs.size > max_stacks_per_side { return none }
  if not has_shape(action, inputs.size, outputs.size) { return none }
  CheckedEvent.of(Event { at, action, inputs, outputs })
}

// Whether the event, under this id, would consume its own output or a later one of its world.
pub fn Event.looks_ahead(self, id: EventId) -> Bool {
  @inputs.any(input => input.maker.world == id.world and input.maker.serial >= id.serial)
}

pub fn Event.is_same_but_for_time(self, other: Event) -> Bool {
  claim result == (Event { ..self, at: other.at } == other)

  @action == other.action and @inputs == other.inputs and @outputs == other.outputs
}

pub fn Event.is_same_but_for_serials(self, other: Event) -> Bool {
  claim result
    == (Event { ..self, inputs: other.inputs } == other
      and @inputs.size == other.inputs.size
      and every at, input in @inputs {
        input.item == other.inputs[at].item and input.maker.world == other.inputs[at].maker.world
      })

  @at == other.at
    and @action == other.action
    and @inputs.map(input => (input.item, input.maker.world))
      == other.inputs.map(input => (input.item, input.maker.world))
    and @outputs == other.outputs
}

// These two hashes are in saved keys, so they mustn't change.
pub fn Event.hash_without_serials(self) -> u32 {
  var hash = fnv.hash_32(@action.name)
  for input in @inputs {
    hash = fnv.hash_32(input.maker.world, fnv.hash_32(input.item, hash))
  }

  for stack in @outputs {
    hash = fnv.hash_32(stack.kind, fnv.hash_32(stack.item, hash))
    hash = fnv.hash_32(stack.holder, fnv.hash_32(u64(stack.quantity).le_bytes(), hash))
  }

  hash
}

pub fn Event.hash_without_time(self) -> u32 {
  Event { ..self, at: Moment.epoch() }.hash_with_serials()
}

fn Event.hash_with_serials(self) -> u32 {
  var hash = @hash_without_serials()
  for input in @inputs { hash = fnv.hash_32(u64(input.maker.serial).le_bytes(), hash) }
  hash
}

fn has_distinct_items(stacks: [Stack]) -> Bool {
  claim result == stacks.all_distinct(stack => stack.item)

  var seen = Set<Label>()
  for done, stack in stacks {
    invariant every item: Label {
      seen.has(item) == stacks[..done].any(each => each.item == item)
    }

    if not seen.add(stack.item) { return false }
  }

  true
}

fn has_shape(action: Action, inputs: Size, outputs: Size) -> Bool {
  match action {
    :create => inputs == 0 and outputs >= 1
    :move => inputs == 1 and outputs == 1
    :split => inputs == 1 and outputs >= 2
    :merge => inputs >= 2 and outputs == 1
    :craft => inputs >= 1                   // One that fails makes nothing.
    :seize => inputs == 1 and outputs <= 1  // The output is what the player keeps.
  }
}

fn is_world(text: Str) -> Bool {
  1 <= text.size <= max_world_size and text.bytes.all(c => c is 'a'..='z' | '0'..='9' | '-' | '_')
}

// Players choose some labels, and staff read them in a terminal.
fn is_label(text: Str) -> Bool {
  1 <= text.size <= max_label_size
    and text.chars.all(c => c is not ' ' | ':' | '@' and not c.is_unsafe_to_print())
}
