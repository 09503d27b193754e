// Every reason that the service gives for refusing a well-formed request. A case's name is the
// error's code.
pub table Refusal | status: u16 | message: Literal {
  id_taken        | 409         | "That id is already in use."
}
