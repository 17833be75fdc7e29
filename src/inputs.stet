// What every step of an estimate reads, and none of them changes.
import ./mixups { Mixups, estimate_mixups }
import ./options { Options }
import ./table { Table }

// The mix-ups are learned from the whole table, so a table of fewer sources gets its own.
pub type Inputs {
  pub readonly table: read Table,
  pub readonly mixups: Mixups,
  pub readonly options: Options,
}
  claim @table.is_whole()

pub fn Inputs.new(table: Table, options: Options) -> Inputs {
  proved require table.is_whole()
  claim identical(result.table, table) and identical(result.options, options)

  Inputs { table, mixups: estimate_mixups(table, options), options }
}
