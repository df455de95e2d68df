test "up to three groups are named, and the rest are counted" {
  expect name_some(Group.all[..2]) == "Desktop · Americas · Fast and Desktop · Europe · Fast"
  expect name_some(Group.all[..3]).ends_with(", Desktop · Europe · Fast and Desktop · Asia · Fast")
  expect name_some(Group.all[..4]).ends_with(", Desktop · Asia · Fast and 1 other group")
}
