// What other modules' tests need this module's rights for. The plan book itself is tested in
// generated/ and scenes/.

// Lets a test edit a saved plan as no method would.
pub fn tamper_with_plan(edit book: PlanBook, id: Int, change: fn(edit Plan)) {
  expect book.plans.update(id, change)
}

pub fn has_steps_left(book: PlanBook, register: Register, id: Int) -> Bool {
  book.has_work_left(register, id, book.plan(id))
}
