// The ticks in the table, which say whose samples the advice has to wait for.
part of rollout

pub fn Rollout.is_required(self, group: Group) -> Bool {
  not @unticked.has(group) and not @is_held(group)
}

// The groups that aren't required, for either reason.
fn Rollout.excused(self) -> List<Group> { @unticked + @steering.held }

pub fn Rollout.set_required(edit self, group: Group, is_required: Bool) {
  claim @is_required(group) == (is_required and not @is_held(group))
  claim every other: Group {
    other == group or @is_required(other) == old @is_required(other)
  }

  claim identical(self, Rollout { ..old self, unticked: @unticked, decisions: @decisions })

  if @is_held(group) { return }
  @note(:set_required(group, is_required))
  @unticked.retain(other => other != group)
  if not is_required { @unticked.push(group) }
}
