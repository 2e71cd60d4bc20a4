// Helpers for the proofs that reading the files loses no row.
part of tallies

spec fn Intake.site_at(self, key: Text) -> Site { @sites_by_key.get(key) else Site { name: "" } }

proof fn additions_join(first: Intake, second: Intake, third: Intake, lines: [Line], line: Line) {
  require has_added(first, second, lines), has_added(second, third, [line])
  claim has_added(first, third, lines + [line])
}
