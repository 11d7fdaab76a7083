// The invented drive.
import ./disc { Disc }
import ./drive { Drive, Sample, Speed, sector_samples }

pub type Simulator { disc: Disc }

pub fn Simulator.new(take disc: Disc) -> Simulator { Simulator { disc } }

pub Simulator is Drive {
  fn length(self) -> Size { @disc.length }

  fn read(edit self, first_sector: Size, sectors: Size, _speed: Speed) -> Drive.read {
    var samples = List<Sample>()
    @disc.copy_to(edit samples, first_sector * sector_samples, sectors * sector_samples) catch e {
      return :broken(e)
    }

    :sound(samples)
  }
}
