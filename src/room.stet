// Whether the server has the memory for another family, and then for any one report or withdrawal.
//
// These sizes are a little over the most that was measured. test/answers_when_memory_is_full.py
// checks them.
part of state

// A change holds several copies of each case that it writes, until it has been saved.
const copies_in_change = 6

// This is for the store's own buffers, which grow with its changes.
const spare_bytes = 4_000_000

// An attempt makes its case larger, and a withdrawal reads every result in its family.
const change_bytes_per_attempt = 1_000

// What the family's cases take, before any attempts.
fn Family.bytes(self, name: Name) -> Int {
  @grid.size() * (350 + 3 * name.size + 8 * @grid.parameter_count())
}

// What a change to every case takes while it's saved, leaving the attempts aside.
fn Family.change_bytes(self, name: Name) -> Int { copies_in_change * @bytes(name) }

// `fits` says whether the server can spare that many more bytes.
pub fn State.has_memory_for(self, name: Name, family: Family, fits: fn(Int) -> Bool) -> Bool {
  added = family.bytes(name) + spare_bytes

  // Whatever its rule, the QUEUE itself writes every case.
  if not fits(added + family.change_bytes(name)) { return false }

  for row in @families.all_by(it => it.monotone).reversed() {
    needed = added + row.walk_key()

    // No later family can need more than this.
    if fits(needed + @attempts.size() * change_bytes_per_attempt) { break }
    attempts = @attempts.all_by(it => it.case).under(row.key()).count()
    if not fits(needed + attempts * change_bytes_per_attempt) { return false }
  }

  true
}
