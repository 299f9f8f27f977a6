import ./samples { free_suppliers }

test "a supplier can't be listed twice" {
  expect Planner.new(free_suppliers(["a", "b", "a"]), Settings {}) fails DuplicateSupplier {
    name: "a",
  }
}
