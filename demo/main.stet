// Records a month of readings from three made-up sensors, saves them, and reads a few back.

import floatstream { Options, Reader, Stream }
import math { tau }

const minutes_per_day = 1440
const days = 30

type Sensor = disk_size | requests_served | thermostat

// The first reading seldom changes, the second drifts upward, and the third repeats every day.
fn Sensor.reading(self, minute: Int) -> F64 {
  match self {
    :disk_size => 512.0 + 64.0 * F64(minute / 10_000)
    :requests_served => F64(40 * minute + minute * minute % 37)
    :thermostat => 19.0 - 3.0 * (tau * F64(minute % minutes_per_day) / F64(minutes_per_day)).cos()
  }
}

fn main() {
  for sensor in Sensor.all {
    // Predict from a minute ago or a day ago, and restart every ten days.
    var stream = Stream.new(Options {
      distances: [1, minutes_per_day],
      restart_interval: 10 * minutes_per_day,
    })

    for minute in 0..days * minutes_per_day { stream.append(sensor.reading(minute)) }

    // A real program would write these bytes to a file.
    bytes = stream.to_bytes()
    Console.print("{sensor.name}: {8 * stream.size} bytes of readings are stored in {bytes.size}")

    last_morning = (days - 1) * minutes_per_day + 9 * 60
    readings = Reader.open(bytes).read(last_morning, last_morning + 3)
    Console.print("  from 9:00 on the last day: {readings.map(x => x.to_fixed(2)).join(", ")}")
  }
}
