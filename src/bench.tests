// Sets up a simulated drive for a test, which has to provide a fake disk.
import io
import ./disc
import ./drive { Sample }
import ./simulator { Faults, Simulator }

pub fn drive_with(recording: [Sample], faults: Faults) -> Simulator {
  io.save("disc", drive.to_bytes(recording))
  Simulator(disc.open("disc"), faults)
}
