// The values of a formula's cells, each kept only until its last user has one. Millions of long
// values wouldn't fit in memory, but few are needed at once.
import ./formula { Formula, Id }
import ./value { Value }

pub type LiveValues {
  formula: read Formula,
  last_users: List<Id>,  // For each cell, or 0 once its value is dropped.
  slots: List<u32>,      // For each cell, where its value is.
  values: List<Value> = [],
  free_slots: List<u32> = [],
}

pub fn LiveValues.new(formula: Formula) -> LiveValues {
  last_users = formula.last_users(skips_debris: false)
  LiveValues { formula, last_users, slots: List.filled(formula.cells.size, u32(0)) }
}

// Ask only for the root, or for an operand of a cell that hasn't been set yet.
pub inline fn LiveValues.at(self, id: Id) -> read Value { @values[@slots[id]] }

// Cells have to be set in their order.
pub inline fn LiveValues.set(edit self, id: Id, take value: Value) {
  @formula.cells[id].for_each_operand(operand => {
    if @last_users[operand] == id { @drop_value(operand) }
  })

  if @free_slots.pop() is some(slot) {
    @slots[id] = slot
    @values[slot] = value
  } else {
    @slots[id] = u32(@values.size)
    @values.push(value)
  }
}

inline fn LiveValues.drop_value(edit self, id: Id) {
  @last_users[id] = 0  // It may be both operands of its last user.
  @values[@slots[id]] = :unbounded
  @free_slots.push(@slots[id])
}
