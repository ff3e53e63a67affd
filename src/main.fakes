// The machine that main runs on in any file of tests that says `with main`.
import system { FakeDisk, FakeEnv, FakeLog, FakeStdout }

with Env = FakeEnv.new(),
  Fs, Disk = FakeDisk.new(),
  Log = FakeLog.new(),
  Stdout, Console = FakeStdout.new()
