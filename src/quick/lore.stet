// What the workers know. They work in rounds, during which each reads the common lore and writes
// only its own notes. The notes are merged between rounds, so nothing needs a lock, and the search
// goes the same way on any number of cores.
import /src/costs { Costs }
import /src/table { Limit }
import /src/values { Values }
import ./facts { Fact, Facts }
import ./hunches { Hunches }

// A round adds some dozens of facts, so this is plenty.
const notes_limit = 1 << 16

// Item `key % claim_count` of `claims` has a bit for each worker with such a node on its path.
const claim_count = 1 << 12

pub data Lore {
  facts: Facts,
  hunches: Hunches<8192> = Hunches.new(),
  claims: [u8; claim_count] = [0; claim_count],
}

pub data Notes { facts: Facts, hunches: Hunches<64> = Hunches.new() }

pub fn Lore.new(table_limit: Limit) -> Lore { Lore { facts: Facts.new(table_limit) } }

pub fn Notes.new(table_limit: Limit) -> Notes {
  Notes { facts: Facts.new(min(table_limit, notes_limit)) }
}

pub fn Lore.absorb(edit self, edit notes: Notes) {
  @facts.absorb(edit notes.facts)
  @hunches.absorb(edit notes.hunches)
}

pub inline fn Lore.claimants(self, key: u32) -> edit u8 { @claims[key % claim_count] }

pub inline fn Lore.hint(self, notes: Notes, hash: u32) -> Fact {
  facts.combined(@facts.hint(hash), notes.facts.hint(hash))
}

pub inline fn Lore.find(self, notes: Notes, hash: u32, string: [u8]) -> Fact {
  claim every values: Values {
    if @facts.agrees_with(values) and notes.facts.agrees_with(values) {
      facts.is_true(result, values.of(string))
    }
  }

  facts.combined(@facts.find(hash, string), notes.facts.find(hash, string))
}

pub inline fn Lore.hunch(self, notes: Notes, key: u32) -> Costs? {
  notes.hunches.get(key) else @hunches.get(key)
}
