test "a plan is refused if the layout has changed since it was made" {
  var log = Shards.new()
  log.ensure_first_shard()
  planned_for = copy log.layout

  carry_out(edit log, [:split("m")], planned_for)
  expect carry_out(edit log, [:split("m")], planned_for) fails LayoutChanged {}
  expect log.layout.open.map(shard => copy shard.range.low) == ["", "m"]
}
