// Sets up a simulated drive for a test, which has to provide a fake disk.
import io
import ./disc
import ./drive { Drive, Sample }
import ./fresh { Reader, Reading }
import ./simulator { Faults, Simulator }

pub fn drive_with(recording: [Sample], faults: Faults) -> Simulator {
  io.save("disc", drive.to_bytes(recording))
  Simulator(disc.open("disc"), faults)
}

// A read with exactly these samples, asked for at `sector`. The reader gives it the next serial.
pub fn reading_of(edit reader: Reader, samples: [Sample], sector: Size = 0) -> Reading {
  with Drive = drive_with(List.filled(sector * 588, u32(0)) + samples, Faults {}) {
    reader.read(sector, samples.size / 588, 1) else panic("this drive has no memory")
  }
}

pub fn new_reader() -> Reader {
  with Drive = drive_with([], Faults {}) { Reader.measure() }
}
