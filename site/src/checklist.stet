// The state of the violations that were pasted, and of the mends for those that are ticked.
import ./reader
import ./rules/mend
import ./rules/pile
import ./rules/triage

pub var pasted = ""

// These are rows' ids. A tick outlasts its row, so that a slip while editing doesn't lose it.
pub var ticks = Set<Text>()

pub var uses_wildcards = false

live found = pile.read_pile(@pasted, reader.site)
pub live rows = @found.rows
pub live skipped = @found.skipped
pub live judgments = @rows.map(row => triage.judge(row.violation, reader.policies, reader.site))

// These have the positions of rows.
pub live tickable = List.filled_by(@rows.size, at => at).filter(at => @judgments[at].can_tick())
pub live ticked = @tickable.filter(at => @ticks.has(@rows[at].id))

pub live mended =
  mend.mend_all(reader.policies, @ticked.map(at => @judgments[at]), reader.site, @uses_wildcards)

pub fn set_pasted(text: Str) { @pasted = text }
pub fn set_ticks(take next: Set<Text>) { @ticks = next }
pub fn set_uses_wildcards(is_on: Bool) { @uses_wildcards = is_on }

pub fn set_tick(id: Str, is_ticked: Bool) {
  if is_ticked { @ticks.add(id) } else { @ticks.swap_remove(id) }
}

pub fn tick_all() {
  @ticks = @ticks.union(Set.of(@tickable.map(at => @rows[at].id)))
}
