// Runs the command on searches that are cut short.
import system { FakeEnv, FakeLog, FakeStdout }
import ../main { disk, mill, run_with }

with Env = FakeEnv.new(), Fs, Disk = disk(), Log = FakeLog.new(), Stdout, Console = FakeStdout.new()

test "a search that's cut short with no blend exits with 3, and doesn't say that there's none" {
  expect run_with("{mill} --max-dry-tonnes 400.5 --max-nodes 1") == 3
  expect Stdout.out.starts_with("The search was cut short") and not Stdout.out.contains("No blend")
  expect run_with("{mill} --max-dry-tonnes 400.5") == 0
}

test "a search that's cut short falls back on a valid old blend" {
  expect run_with("{mill} --max-nodes 0") == 0
  expect Stdout.out.contains("cut short") and Stdout.out.contains("Saving         0.00")
}
