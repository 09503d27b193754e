// The register of one building. Other modules can read it, but can only change it by its methods.
import server/store
import ./ids { PatternId }
import ./refusal { Refusal }

pub type Description = Text where it.size <= 200

// One way of cutting a key. All of its copies open the same cylinders.
pub data Pattern { description: Description }

pub type Register { pub readonly patterns: store.Table<PatternId, Pattern> = store.Table() }

pub Register is store.Tables

pub fn Register.new() -> Register { Register {} }

pub fn Register.add_pattern(edit self, id: PatternId, description: Description) {
  if @patterns.has(id) { fail Refusal.id_taken }
  @patterns.insert(id, Pattern { description })
}
