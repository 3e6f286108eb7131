// The machine on which tests run the real main: a fake terminal, and a disk with the sample in
// sale/. Time is simulated, so waiting takes no time.
import sockets { FakeSignals }
import system { FakeDisk, FakeEnv, FakeLog, FakeStdin, FakeStdout }
import unix { FakeTerminal }

pub const sample_files = embed "../sample/"

fn disk_with_sample() -> FakeDisk {
  var disk = FakeDisk.new()
  for (name, contents) in sample_files { disk.files["sale/{name}"] = copy contents }
  disk
}

with Env = FakeEnv { vars: Map(), arguments: ["sale"] },
  Fs, Disk, FileInfo, FileControl = disk_with_sample(),
  Log = FakeLog.new(),
  Signals = FakeSignals.new(),
  Stdin = FakeStdin { input: [], stays_open: true },
  Stdout, Console = FakeStdout.new(),
  Terminal = FakeTerminal.new()

// Only this module can call main itself.
pub fn run_main() -> u8 { main() }

// Ann's written bid of £800 loses to Cy's £900 in the room.
const logged_files: List<(Text, Text)> = [
  ("increments.csv", "from,step\n0,100\n"),
  ("bidders.csv", "paddle,name,budget\n1,Ann,\n2,Bob,\n3,Cy,\n4,Dee,\n"),
  ("lots.csv", "lot,title,opening,reserve\n1,Harbour,500,\n"),
  ("written.csv", "lot,paddle,maximum,received\n1,1,800,2026-12-01 09:15\n"),
  (
    "log.csv",
    "lot,paddle,amount,via\n1,3,500,room\n1,1,600,written\n1,3,700,room\n1,1,800,written\n1,3,900,room\n",
  ),
  ("results.csv", "lot,paddle,price\n1,3,900\n"),
]

pub fn write_logged_sale() {
  io.remove("sale/live.csv")
  for (name, text) in logged_files { io.save("sale/{name}", text) }
}

pub const sold_to_cy = "lot,paddle,price\n1,3,1000\n"

// Ann's written bid of £900 loses to Cy's £1,000 in the room.
pub fn write_sale_with_result() {
  write_logged_sale()
  io.remove("sale/log.csv")
  io.save("sale/written.csv", "lot,paddle,maximum,received\n1,1,900,2026-12-01 09:15\n")
  io.save("sale/live.csv", "lot,paddle,amount,via\n1,3,1000,room\n")
  io.save("sale/results.csv", sold_to_cy)
}
