// A fake disk and check, for the tests of Delivery and of Runner.
import clock { FakeRandom }
import exec { FakeExec, FakeStreams, Script, Scripts }
import net
import system { Disks, FakeDisk, FakeEnv, FakeLog }
import unix { FakeWatch }

fn slow_check() -> FakeExec {
  var fake = FakeExec.new()
  fake.register("check", Script { steps: [:sleep(1s)] })
  fake
}

with Fs, Disk, Disks, FileInfo, FileControl = FakeDisk.new(),
  Watch = FakeWatch.new(),
  Exec, Scripts = slow_check(),
  Net = FakeStreams.new(),
  Env = FakeEnv { arguments: ["--check", "check"] },
  Random = FakeRandom.new(),
  Log = FakeLog.new()

data Arguments { check: cli.Setting }

Arguments is cli.Cli

// Returns what follows an export of a, b and c, each of a picture and a caption.
pub fn set_up_export() -> (WorkFolder, Progress, Delivery) {
  wanted = Request.parse("a\nb\nc", ["\{}.jpg", "\{}.txt"])
  check = CheckOptions { program: cli.given<Arguments>().check, max_running: 2, time_limit: 1m }
  (
    WorkFolder.open("work", wanted),
    Progress.new([false; 3], 2, 250ms),
    Delivery.new(OutFolder.open("out", wanted.patterns), wanted, check),
  )
}
