test "a refusal is put in words" {
  expect "{PlanError.negative_limit}" == "the limit on open requests can't be negative"
  expect "{PlanError.negative_depth}" == "the preview depth can't be negative"
  expect "{PlanError.no_such_view("side")}" == `no view is registered as "side"`
}
