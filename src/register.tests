// Lets state.tests edit the register as no method would. Only this module has the right to.

pub data Tables {
  copies: store.Table<(PatternId, Int), Status, store.InMemory, CopyIndexes>,
  cylinders: store.Table<CylinderId, Cylinder>,
  locks: store.Table<LockId, Lock, store.InMemory, LockIndexes>,
}

pub fn tamper_with_tables(edit register: Register, change: fn(edit Tables)) {
  var tables = Tables {
    copies: copy register.copies,
    cylinders: copy register.cylinders,
    locks: copy register.locks,
  }

  change(edit tables)
  register.copies = tables.copies
  register.cylinders = tables.cylinders
  register.locks = tables.locks
}
