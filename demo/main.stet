// Reads a thermistor's calibration curve, and then plays a camera move.
import keyframes { Keyframe, Table, Value }
import vectors { Vec3, vec3 }

// A value of our own. Its place and its zoom are four numeric components.
data Camera { place: Vec3<F64>, zoom: F64 }

Camera is Value {
  component_count = 4

  fn blend(self, to: Camera, fraction: F64) -> Camera {
    keyframes.blend_components(self, to, fraction)
  }

  fn component(self, index: Int) -> F64 { [@place.x, @place.y, @place.z, @zoom][index] }

  fn set_component(edit self, index: Int, number: F64) {
    match index {
      0 => @place.x = number
      1 => @place.y = number
      2 => @place.z = number
      else => @zoom = number
    }
  }
}

fn show_calibration() {
  // Both ends refuse unless we say otherwise, since nobody has measured what's beyond them.
  celsius = Table<Int, F64>.of([
    Keyframe { position: 680, value: 100.0 },
    Keyframe { position: 3_600, value: 50.0 },
    Keyframe { position: 10_000, value: 25.0 },
    Keyframe { position: 32_650, value: 0.0 },
  ])

  for ohms in [3_600, 6_000, 40_000] {
    degrees = celsius.at(ohms, :cubic) catch e {
      Console.print("{ohms} ohms: {e}")
      continue
    }

    Console.print("{ohms} ohms: {degrees.to_fixed(1)} C")
  }
}

fn show_camera_move() {
  // The camera waits for its cue, and drifts on after its last key.
  var shot = Table<Duration, Camera>.new(before: :hold, after: :extend)
  shot.add(1s, Camera { place: vec3(0.0, 2.0, 0.0), zoom: 1.0 })
  shot.add(3s, Camera { place: vec3(8.0, 5.0, 1.0), zoom: 2.0 })
  shot.add(6s, Camera { place: vec3(11.0, 2.0, 4.0), zoom: 2.0 })

  for second in 0..=7 {
    camera = shot.at(second * 1s, :cubic)
    place = [camera.place.x, camera.place.y, camera.place.z].map(number => number.to_fixed(2))
    Console.print("{second}s: at {place.join(", ")}, zoom {camera.zoom.to_fixed(2)}")
  }
}

fn main() {
  show_calibration()
  show_camera_move()
}
